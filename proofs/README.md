# Checking a change
This page is for the package's programmers. The README.md at the top says what's proved and what's only tested.

Run these from the package's folder:

    stet prove --thorough
    stet test --thorough --scripts
    sh slow/callers_proof.sh

The gate runs the first two. The third proves README.md's notice.stet in the other ways of asking, as an importer would. It takes minutes, so run it yourself after any change to the code or its claims. Commit proofs/found/, where `stet prove` saves the proofs that took a long search.

## Where things are
| File | What it holds |
|-|-|
| hour_periods.stet | It has `deadline`, and the carry and the timeline that both calls use. |
| wall_clock.stet | It has `wall_clock_deadline`, and finds its start and the time that's due. |
| wall_clock/ | It has that call's types, its rounding, the clock's arithmetic, and the spec functions that its claims use. |
| proved.stet | It gives both calls the lookups that their claims are proved for. |
| A .tests file beside the code | It has that code's examples, sorted by rule. |
| tests/ | It has two slow models, and the helpers that tests share. |
| test/ and slow/ | They have scripts that import the package as a user would. Those find an example in README.md by the `file=` on its opening fence. |

## How the claims see a lookup
A claim can't name the calls of a function parameter. So the package calls the lookup only through the helper `ask`, and its claims speak of what `ask` returned. proved.stet ties `ask` to the lookup itself, except with rounding on the office's clock.

## Reading what `stet prove` prints
It proves hour_periods.stet, proved.stet and the demo as separate programs, and prints their caveats together. `stet prove proved.stet` shows just the proofs that README.md describes.

| It says | That means |
|-|-|
| "Not proved, since this program doesn't build their code", of some lines | These are the invariants and steps in the functions that take a lookup. The package alone has no lookup to prove them for. They're proved with proved.stet, and a false one fails the run. |
| "only for the closures and arguments that this program passes" | The demo's proof of the claims on `deadline` and `wall_clock_deadline` covers just the demo's calls. proved.stet proves the same claims for its own lookups. |
| "if the code that importers hand over keeps to it" | These claims count or look back at the questions that `deadline` asks. A lookup that called `deadline` would add questions of its own. |
| "Assumed" | The lookup that may give any answer, `Closures.is_closed`, returns, and doesn't panic or deadlock. The functions that two of the claims call, such as `Set.has`, return. |
