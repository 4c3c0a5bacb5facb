# A timber frame through twelve months. Its vapor barrier keeps the water within the limit.
indoor   temperature=20  humidity=50%  surface-resistance=0.13
outdoor  temperature=-5  humidity=80%  surface-resistance=0.04

# The layers, from indoors to outdoors.
solid  Gypsum board   thickness=12.5mm   conductivity=0.25  mu=8
solid  Vapor barrier  thickness=0.2mm    conductivity=0.33  sd=2m
solid  Mineral wool   thickness=140mm    conductivity=0.04  mu=1
solid  OSB            thickness=12mm     conductivity=0.13  mu=50
gap    Cavity         thickness=50mm     resistance=0.18
solid  Brick          thickness=102.5mm  conductivity=0.77  mu=10

# Saturation pressure in Pa at each temperature in °C (over ice, below freezing).
saturation  -10   259
saturation   -5   401
saturation    0   611
saturation    5   872
saturation   10  1227
saturation   15  1704
saturation   20  2337

# The seasons, in order, and the most water that the wall may hold, per m².
season January   days=31 indoor=20 indoor-humidity=44% outdoor=-1 outdoor-humidity=85%
season February  days=28 indoor=20 indoor-humidity=45% outdoor=0  outdoor-humidity=84%
season March     days=31 indoor=20 indoor-humidity=49% outdoor=4  outdoor-humidity=78%
season April     days=30 indoor=20 indoor-humidity=54% outdoor=9  outdoor-humidity=72%
season May       days=31 indoor=20 indoor-humidity=59% outdoor=14 outdoor-humidity=68%
season June      days=30 indoor=20 indoor-humidity=63% outdoor=18 outdoor-humidity=69%
season July      days=31 indoor=20 indoor-humidity=64% outdoor=19 outdoor-humidity=73%
season August    days=31 indoor=20 indoor-humidity=64% outdoor=19 outdoor-humidity=75%
season September days=30 indoor=20 indoor-humidity=60% outdoor=15 outdoor-humidity=79%
season October   days=31 indoor=20 indoor-humidity=55% outdoor=10 outdoor-humidity=83%
season November  days=30 indoor=20 indoor-humidity=50% outdoor=5  outdoor-humidity=88%
season December  days=31 indoor=20 indoor-humidity=46% outdoor=1  outdoor-humidity=88%
limit water=500g
