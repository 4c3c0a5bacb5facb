# A plastered block wall. Water condenses inside the block, though both its faces are dry.
indoor   temperature=20   humidity=70%  surface-resistance=0.13
outdoor  temperature=-10  humidity=80%  surface-resistance=0.04

# The layers, from indoors to outdoors.
solid  Plaster           thickness=15mm   conductivity=0.5   mu=10
solid  Aerated concrete  thickness=300mm  conductivity=0.12  mu=8

# Saturation pressure in Pa at each temperature in °C (over ice, below freezing).
saturation  -10   259
saturation   -5   401
saturation    0   611
saturation    5   872
saturation   10  1227
saturation   15  1704
saturation   20  2337
