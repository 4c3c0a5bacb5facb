# A stud wall whose materials are each written once.
material  gypsum  thickness=12.5mm  conductivity=0.25  mu=8
material  wool    conductivity=0.04  mu=1

indoor   temperature=20  humidity=50%  surface-resistance=0.13
outdoor  temperature=-5  humidity=80%  surface-resistance=0.04

# The layers, from indoors to outdoors.
solid  Painted lining  material=gypsum  sd=5m
solid  Over studs      material=wool    thickness=50mm  conductivity=0.035
solid  Between studs   material=wool    thickness=140mm
solid                  material=gypsum

# Saturation pressure in Pa at each temperature in °C (over ice, below freezing).
saturation   -5   401
saturation    0   611
saturation    5   872
saturation   10  1227
saturation   15  1704
saturation   20  2337
