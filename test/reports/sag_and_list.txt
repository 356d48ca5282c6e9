Barge draft survey
  Vessel  vessel.csv
  Table   table.csv
  Survey  survey.csv

1. Mean of each pair                    Before              After
  Bow, port (m)                          3.050              3.200
  Bow, starboard (m)                     3.050              2.900
  Bow mean (m)                           3.050              3.050
  Middle, port (m)                       3.210              3.200
  Middle, starboard (m)                  3.230              2.900
  Middle mean (m)                        3.220              3.050
  Stern, port (m)                        3.050              3.200
  Stern, starboard (m)                   3.050              2.900
  Stern mean (m)                         3.050              3.050

2. Mean for hull bending                Before              After
  Mean draft (m)                         3.1775             3.050
    = (1 x bow + 6 x middle + 1 x stern) / (1 + 6 + 1)

3. Hydrostatic table                    Before              After
  Shallower row
    Draft (m)                            3.000              3.000
    Displacement (t)                 2,658.000          2,658.000
    Tonnes per cm                        9.520              9.520
    LCF (m, + aft of middle)            -0.360             -0.360
  Deeper row
    Draft (m)                            3.500              3.500
    Displacement (t)                 3,139.500          3,139.500
    Tonnes per cm                        9.740              9.740
    LCF (m, + aft of middle)            -0.570             -0.570
  Interpolated at the mean draft
    Draft (m)                            3.1775             3.050
    Displacement (t)                 2,828.933          2,706.150
    Tonnes per cm                        9.5981             9.542
    LCF (m, + aft of middle)            -0.43455           -0.381

4. Trim correction                      Before              After
  Trim (m, + stern deeper)               0.000              0.000
  Length between marks (m)              54.000             54.000
  Trim correction (t)                    0.000              0.000
    = trim x LCF / length x 100 x tonnes per cm
  Corrected for trim (t)             2,828.933          2,706.150

5. Density correction                   Before              After
  Measured density (t/m3)                1.012              1.014
  Table density (t/m3)                   1.025              1.025
  Corrected for density (t)          2,793.054          2,677.108
    = corrected for trim x measured density / table density

6. Cargo                                Before              After
  Ballast (t)                           60.000             12.500
  Fuel (t)                               4.200              3.900

                                        Change
  Displacement change (t)             -115.946
  Less ballast change (t)              -47.500
  Less fuel change (t)                  -0.300
  Cargo (t, + loaded)                  -68.146

7. Room to the load draft               Before              After
  Load draft (m)                         3.200              3.200
  Shallower row
    Draft (m)                            3.000              3.000
    Displacement (t)                 2,658.000          2,658.000
  Deeper row
    Draft (m)                            3.500              3.500
    Displacement (t)                 3,139.500          3,139.500
  At the load draft (t)              2,850.600          2,850.600
  In this water (t)                  2,814.446          2,820.008
    = at the load draft x measured density / table density
  Room left (t, - overloaded)           21.392            142.900
    = in this water - corrected for density
  Warning: the deepest "before" reading, 3.230 m, is deeper than the load draft.

Cargo discharged: 68.146 t
