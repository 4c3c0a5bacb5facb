# An insulated cavity wall, kept dry by a vapor barrier on its warm side.
indoor   temperature=20  humidity=50%  surface-resistance=0.13
outdoor  temperature=-5  humidity=80%  surface-resistance=0.04

# The layers, from indoors to outdoors.
solid  Gypsum board   thickness=12.5mm   conductivity=0.25  mu=8
solid  Vapor barrier  thickness=0.2mm    conductivity=0.33  sd=50m
solid  Mineral wool   thickness=140mm    conductivity=0.04  mu=1
gap    Cavity         thickness=50mm     resistance=0.18
solid  Brick          thickness=102.5mm  conductivity=0.77  mu=10

# Saturation pressure in Pa at each temperature in °C (over ice, below freezing).
saturation  -10   259
saturation   -5   401
saturation    0   611
saturation    5   872
saturation   10  1227
saturation   15  1704
saturation   20  2337
