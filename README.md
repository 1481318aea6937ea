# hour_periods

A Stet package that counts periods stated in hours through every hour, including nights and weekends. A deadline that lands on a closed day carries to the same time on the next open day.
