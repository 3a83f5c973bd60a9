# patch NAME WIDTHxHEIGHT COLOR, and then upright if it mustn't be turned
patch plaid    6x4 red   upright  # Grandpa's work shirt
patch jersey   5x5 blue  upright  # the number has to read the right way up
patch gingham  4x3 red
patch denim    7x3 blue
patch wedding  4x4 white
patch apron    5x2 green
patch pajamas  3x3 gold
patch scouts   6x2 green

apart red red      # no two red patches side by side
apart wedding denim
