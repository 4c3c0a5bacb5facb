LAYERS                   Thickness  Thermal resistance  Vapor resistance
                                mm               m²K/W          m of air
Inner surface                                    0.130
1. gypsum         solid      12.50               0.050             0.100
2. Over studs     solid      50.00               1.429             0.050
3. Between studs  solid     140.00               3.500             0.140
4. Sheathing      solid      15.00               0.060             0.120
Outer surface                                    0.040
Total                       217.50               5.209             0.410

PROFILES           Depth  Temperature   Vapor  Saturation  Humidity
                      mm           °C      Pa          Pa         %
Indoor air                      20.00  1168.5      2337.0      50.0
1. gypsum
   inner face       0.00        19.38  1168.5      2258.0      51.7
   outer face      12.50        19.14   961.7      2227.6      43.1
2. Over studs
   inner face      12.50        19.14   961.7      2227.6      43.1
   outer face      62.50        12.28   858.4      1444.4      59.4
3. Between studs
   inner face      62.50        12.28   858.4      1444.4      59.4
   outer face     202.50        -4.52   568.9       421.2     135.0  WET
4. Sheathing
   inner face     202.50        -4.52   568.9       421.2     135.0  WET
   outer face     217.50        -4.81   320.8       409.1      78.4
Outdoor air                     -5.00   320.8       401.0      80.0

TEMPERATURE in °C, with indoors on the left
     20 |oooo                                                            |
     18 |    oooo                                                        |
     16 |        oooo                                                    |
     14 |            ooooo                                               |
     12 |                 ooooo                                          |
     10 |                      ooooo                                     |
      8 |                           ooooo                                |
      6 |                                ooooo                           |
      4 |                                     oooo                       |
      2 |                                         ooooo                  |
      0 |                                              ooooo             |
     -2 |                                                   ooooo        |
     -4 |                                                        oooooooo|
  layer |-1-+------2-------+-------------------3--------------------+-4--|

VAPOR PRESSURE (o) and SATURATION PRESSURE (.) in Pa
   2200 |......                                                          |
   2000 |      ....                                                      |
   1800 |          ..                                                    |
   1600 |            .....                                               |
   1400 |                 .....                                          |
   1200 |o                     .......                                   |
   1000 | ooooooooooo                 .......                            |
    800 |            oooooooooooooooooooooooooooo....                    |
    600 |                                        ooooooooooooooooooooo   |
    400 |                                                       ......ooo|
    wet |                                             ################## |
  layer |-1-+------2-------+-------------------3--------------------+-4--|

CONDENSATION: vapor pressure reaches saturation at these depths from the inner surface.
  3. Between studs: from 156.30 to 202.50 mm, reaching its outer face
  4. Sheathing: from 202.50 to 211.89 mm, reaching its inner face
