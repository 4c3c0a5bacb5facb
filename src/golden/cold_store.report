LAYERS                      Thickness  Thermal resistance  Vapor resistance
                                   mm               m²K/W          m of air
Inner surface                                       0.130
1. Aerated concrete  solid     250.00               2.083             2.000
2. Render            solid      15.00               0.019             0.150
Outer surface                                       0.040
Total                          265.00               2.272             2.150

PROFILES              Depth  Temperature   Vapor  Saturation  Humidity
                         mm           °C      Pa          Pa         %
Indoor air                        -10.00   220.2       259.0      85.0
1. Aerated concrete
   inner face          0.00        -8.28   220.2       307.7      71.5
   most humid         75.28         0.00   649.5       611.0     106.2  WET
   outer face        250.00        19.22  1645.8      2238.8      73.5
2. Render
   inner face        250.00        19.22  1645.8      2238.8      73.5
   outer face        265.00        19.47  1752.8      2270.1      77.2
Outdoor air                        20.00  1752.8      2337.0      75.0

TEMPERATURE in °C, with indoors on the left
     20 |                                                            oooo|
     18 |                                                        oooo    |
     16 |                                                   ooooo        |
     14 |                                               oooo             |
     12 |                                          ooooo                 |
     10 |                                      oooo                      |
      8 |                                 ooooo                          |
      6 |                             oooo                               |
      4 |                         oooo                                   |
      2 |                    ooooo                                       |
      0 |                oooo                                            |
     -2 |           ooooo                                                |
     -4 |       oooo                                                     |
     -6 |  ooooo                                                         |
     -8 |oo                                                              |
  layer |-----------------------------1------------------------------+2--|

VAPOR PRESSURE (o) and SATURATION PRESSURE (.) in Pa
   2200 |                                                          ......|
   2000 |                                                       ...      |
   1800 |                                                   ....        o|
   1600 |                                              .....   ooooooooo |
   1400 |                                          ....oooooooo          |
   1200 |                                    .ooooooooo                  |
   1000 |                             oooooooo                           |
    800 |                    ooooooooo.                                  |
    600 |           ooooooooo..                                          |
    400 |...oooooooo.                                                    |
    200 |ooo                                                             |
    wet |         #########################                              |
  layer |-----------------------------1------------------------------+2--|

CONDENSATION: vapor pressure reaches saturation at these depths from the inner surface.
  1. Aerated concrete: from 39.71 to 138.08 mm, inside the layer
