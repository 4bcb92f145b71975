expect explain(:too_small, :pebble, 50) == "A 50 mm shell is too small for Pebble."
expect explain(:too_large, :pebble, 20) == "A 20 mm shell is too large for Pebble."
