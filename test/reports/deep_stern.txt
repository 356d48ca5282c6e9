Barge draft survey
  Vessel  vessel.csv
  Table   table.csv
  Survey  survey.csv

1. Mean of each pair                    Before              After
  Bow, port (m)                          0.540              2.100
  Bow, starboard (m)                     0.560              2.140
  Bow mean (m)                           0.550              2.120
  Middle, port (m)                       0.620              2.860
  Middle, starboard (m)                  0.650              2.900
  Middle mean (m)                        0.635              2.880
  Stern, port (m)                        0.750              3.580
  Stern, starboard (m)                   0.770              3.540
  Stern mean (m)                         0.760              3.560

2. Mean for hull bending                Before              After
  Mean draft (m)                         0.640              2.870
    = (1 x bow + 6 x middle + 1 x stern) / (1 + 6 + 1)

3. Hydrostatic table                    Before              After
  Shallower row
    Draft (m)                            0.500              2.500
    Displacement (t)                   415.500          2,187.500
    Tonnes per cm                        8.420              9.300
    LCF (m, + aft of middle)             0.690             -0.150
  Deeper row
    Draft (m)                            1.000              3.000
    Displacement (t)                   842.000          2,658.000
    Tonnes per cm                        8.640              9.520
    LCF (m, + aft of middle)             0.480             -0.360
  Interpolated at the mean draft
    Draft (m)                            0.640              2.870
    Displacement (t)                   534.920          2,535.670
    Tonnes per cm                        8.4816             9.4628
    LCF (m, + aft of middle)             0.6312            -0.3054

4. Trim correction                      Before              After
  Trim (m, + stern deeper)               0.210              1.440
  Length between marks (m)              54.000             54.000
  Trim correction (t)                    2.082             -7.707
    = trim x LCF / length x 100 x tonnes per cm
  Corrected for trim (t)               537.002          2,527.963

5. Density correction                   Before              After
  Measured density (t/m3)                1.012              1.014
  Table density (t/m3)                   1.025              1.025
  Corrected for density (t)            530.191          2,500.834
    = corrected for trim x measured density / table density

6. Cargo                                Before              After
  Ballast (t)                           60.000             12.500
  Fuel (t)                               4.200              3.900

                                        Change
  Displacement change (t)            1,970.643
  Less ballast change (t)              -47.500
  Less fuel change (t)                  -0.300
  Cargo (t, + loaded)                2,018.443

7. Room to the load draft               Before              After
  Load draft (m)                         3.200              3.200
  Shallower row
    Draft (m)                            3.000              3.000
    Displacement (t)                 2,658.000          2,658.000
  Deeper row
    Draft (m)                            3.500              3.500
    Displacement (t)                 3,139.500          3,139.500
  At the load draft (t)              2,850.600          2,850.600
  In this water (t)                  2,814.446          2,820.008
    = at the load draft x measured density / table density
  Room left (t, - overloaded)        2,284.255            319.174
    = in this water - corrected for density
  Warning: the deepest "after" reading, 3.580 m, is deeper than the load draft.

Cargo loaded: 2,018.443 t
