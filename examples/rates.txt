# A sample rate book. These aren't any real union's rates.

# A break resets the clock only if it lasts this many minutes.
minimum_meal 30

# Cents for the first period, the second, and so on. The last step repeats.
class grip: 750 1000 1250
class camera operator: 850 1100 1350 2500
class performer: 2500 3500 5000
