0 0
1000 0
# The receiver jumps 40 m to the north, and freezes there.
2000 40000
2000 40000
2000 40000
2000 40000
3000 0
4000 0
