# Eastings and northings, in millimeters.
0 0 monument
10000 100
# The surveyor stops for a drink.
20000 600
20500 -300
19600 -600
20000 0
19500 400
20400 700
20300 -700
19700 -100
# A side trip, to fetch a hat.
30000 0
30100 4000
30000 8000
29800 4000
30200 -100
40000 0 monument
# This bend is within the tolerance, but it goes around the well.
40400 10000
40000 20000
40100 30000
40000 40000 monument
