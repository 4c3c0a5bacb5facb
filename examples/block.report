LAYERS                      Thickness  Thermal resistance  Vapor resistance
                                   mm               m²K/W          m of air
Inner surface                                       0.130
1. Plaster           solid      15.00               0.030             0.150
2. Aerated concrete  solid     300.00               2.500             2.400
Outer surface                                       0.040
Total                          315.00               2.700             2.550

PROFILES              Depth  Temperature   Vapor  Saturation  Humidity
                         mm           °C      Pa          Pa         %
Indoor air                         20.00  1635.9      2337.0      70.0
1. Plaster
   inner face          0.00        18.56  1635.9      2154.1      75.9
   outer face         15.00        18.22  1551.9      2111.9      73.4
2. Aerated concrete
   inner face         15.00        18.22  1551.9      2111.9      73.4
   most humid        211.80         0.00   669.8       611.0     109.6  WET
   outer face        315.00        -9.56   207.2       271.6      76.2
Outdoor air                       -10.00   207.2       259.0      80.0

TEMPERATURE in °C, with indoors on the left
     18 |oooooo                                                          |
     16 |      ooooo                                                     |
     14 |           oooo                                                 |
     12 |               oooo                                             |
     10 |                   ooooo                                        |
      8 |                        oooo                                    |
      6 |                            ooooo                               |
      4 |                                 oooo                           |
      2 |                                     oooo                       |
      0 |                                         ooooo                  |
     -2 |                                              oooo              |
     -4 |                                                  oooo          |
     -6 |                                                      ooooo     |
     -8 |                                                           oooo |
    -10 |                                                               o|
  layer |-1-+-----------------------------2------------------------------|

VAPOR PRESSURE (o) and SATURATION PRESSURE (.) in Pa
   2200 |....                                                            |
   2000 |    ...                                                         |
   1800 |       ....                                                     |
   1600 |oooooo     ....                                                 |
   1400 |      ooooooooo.....                                            |
   1200 |               ooooooooo.                                       |
   1000 |                        ooooooooo                               |
    800 |                                .ooooooooo                      |
    600 |                                        ..ooooooooo             |
    400 |                                                 ..ooooooooo..  |
    200 |                                                            oooo|
    wet |                            #############################       |
  layer |-1-+-----------------------------2------------------------------|

CONDENSATION: vapor pressure reaches saturation at these depths from the inner surface.
  2. Aerated concrete: from 138.77 to 280.23 mm, inside the layer
