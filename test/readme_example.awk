# Prints the Stet example whose number is `wanted`.
/^```$/ { inside = 0 }
inside && number == wanted
/^```stet$/ { inside = 1; number++ }
