# The pits that are played, beginning with White. Each side counts its own in the direction of sowing.
start
7 9
