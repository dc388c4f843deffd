# A well
40300 10000
# A house
25000 -9000
