LAYERS                Thickness  Thermal resistance  Vapor resistance
                             mm               m²K/W          m of air
Inner surface                                 0.130
1. Gypsum      solid      12.50               0.050             0.100
2. Barrier     solid       0.20               0.001            50.000
3. Wool        solid     140.00               3.500             0.140
4. Cavity      gap        56.00               2.000             0.056
5. Brick       solid     102.50               0.133             1.025
Outer surface                                 0.040
Total                    311.20               5.854            51.321

PROFILES        Depth  Temperature   Vapor  Saturation  Humidity
                   mm           °C      Pa          Pa         %
Indoor air                   20.00  1168.5      2337.0      50.0
1. Gypsum
   inner face    0.00        19.44  1168.5      2266.7      51.5
   outer face   12.50        19.23  1166.8      2239.7      52.0
2. Barrier
   inner face   12.50        19.23  1166.8      2239.7      52.0
   outer face   12.70        19.23   341.0      2239.3      15.2
3. Wool
   inner face   12.70        19.23   341.0      2239.3      15.2
   outer face  152.70         4.28   338.7       834.5      40.5
4. Cavity
   inner face  152.70         4.28   338.7       834.5      40.5
   outer face  208.70        -4.26   337.7       432.1      78.1
5. Brick
   inner face  208.70        -4.26   337.7       432.1      78.1
   outer face  311.20        -4.83   320.8       408.2      78.5
Outdoor air                  -5.00   320.8       401.0      80.0

TEMPERATURE in °C, with indoors on the left
     20 |ooo                                                             |
     18 |   oooo                                                         |
     16 |       oooo                                                     |
     14 |           oooo                                                 |
     12 |               ooo                                              |
     10 |                  oooo                                          |
      8 |                      oooo                                      |
      6 |                          oooo                                  |
      4 |                              ooo                               |
      2 |                                 ooo                            |
      0 |                                    ooo                         |
     -2 |                                       ooo                      |
     -4 |                                         ooooooooooooooooooooooo|
  layer |1-+-------------3--------------+----4-----+---------5-----------|

VAPOR PRESSURE (o) and SATURATION PRESSURE (.) in Pa
   2200 |.....                                                           |
   2000 |     ...                                                        |
   1800 |        ...                                                     |
   1600 |           .....                                                |
   1400 |                ....                                            |
   1200 |ooo                 .....                                       |
   1000 |  o                      ....                                   |
    800 |  o                          ......                             |
    600 |  o                                ......                       |
    400 |  oooooooooooooooooooooooooooooooooooooooooooooooooooooooooooooo|
    wet |                                                                |
  layer |1-+-------------3--------------+----4-----+---------5-----------|

CAUTION: The saturation table jumps from 5 °C to 15 °C. A straight line between such rows is too high, and can hide condensation. Give a row at least every 5 °C.
CAUTION: 4. Cavity: its resistance is as high as still air's conductivity would give. Check that it allows for radiation and moving air.
NO CONDENSATION: vapor pressure stays below saturation throughout the wall.
