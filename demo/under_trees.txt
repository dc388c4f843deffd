22000 0
23000 0
# The receiver jumps 40 m to the north, and back.
23500 40000
24000 40200
24000 0
25000 0
# This jump goes right over the house, so it's held.
25000 -30000
26000 0
27000 0
