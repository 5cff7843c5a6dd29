# Coastal Forecast Composer

A TCP console where forecasters edit wind, waves and visibility by coastal stretch and hour.
