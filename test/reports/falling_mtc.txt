Barge draft survey
  Vessel  vessel.csv
  Table   table.csv
  Survey  survey.csv

1. Mean of each pair                    Before              After
  Bow, port (m)                          0.540              3.020
  Bow, starboard (m)                     0.560              3.020
  Bow mean (m)                           0.550              3.020
  Middle, port (m)                       0.620              3.510
  Middle, starboard (m)                  0.650              3.510
  Middle mean (m)                        0.635              3.510
  Stern, port (m)                        0.750              3.960
  Stern, starboard (m)                   0.770              3.960
  Stern mean (m)                         0.760              3.960

1a. Marks to perpendiculars             Before              After
  Apparent trim (m)                      0.210              0.940
  Length between marks (m)              54.000             54.000
  Bow marks (m, + aft)                   4.000              4.000
  Bow correction (m)                    -0.015556          -0.06963
  Bow draft (m)                          0.534444           2.95037
  Middle marks (m, + aft)                1.500              1.500
  Middle correction (m)                 -0.005833          -0.026111
  Middle draft (m)                       0.629167           3.483889
  Stern marks (m, + aft)                -2.000             -2.000
  Stern correction (m)                   0.007778           0.034815
  Stern draft (m)                        0.767778           3.994815
    correction = -apparent trim x marks aft / length between marks

2. Mean for hull bending                Before              After
  Mean draft (m)                         0.634653           3.481065
    = (1 x bow + 6 x middle + 1 x stern) / (1 + 6 + 1)

3. Hydrostatic table                    Before              After
  Shallower row
    Draft (m)                            0.500              3.000
    Displacement (t)                   415.500          2,658.000
    Tonnes per cm                        8.420              9.520
    LCF (m, + aft of middle)             0.690             -0.360
  Deeper row
    Draft (m)                            1.000              3.500
    Displacement (t)                   842.000          3,139.500
    Tonnes per cm                        8.640              9.740
    LCF (m, + aft of middle)             0.480             -0.570
  Interpolated at the mean draft
    Draft (m)                            0.634653           3.481065
    Displacement (t)                   530.359          3,121.266
    Tonnes per cm                        8.4792             9.7317
    LCF (m, + aft of middle)             0.633446          -0.562047

4. Trim correction                      Before              After
  Trim (m, + stern deeper)               0.233334           1.044445
  Between perpendiculars (m)            60.000             60.000
  Trim correction (t)                    2.089             -9.521
    = trim x LCF / length x 100 x tonnes per cm
  Shallower MTC row
    Draft (m)                            0.500              2.500
    MTC (t m per cm)                    38.200             50.200
  Deeper MTC row
    Draft (m)                            1.500              3.500
    MTC (t m per cm)                    43.900             48.900
  Second trim correction (t)             0.259             -1.182
    = 50 x trim x trim / length x rise in MTC / rise in draft
  Corrected for trim (t)               532.707          3,110.563

5. Density correction                   Before              After
  Measured density (t/m3)                1.012              1.014
  Table density (t/m3)                   1.025              1.025
  Corrected for density (t)            525.951          3,077.181
    = corrected for trim x measured density / table density

6. Cargo                                Before              After
  Ballast (t)                           60.000             12.500
  Fuel (t)                               4.200              3.900

                                        Change
  Displacement change (t)            2,551.230
  Less ballast change (t)              -47.500
  Less fuel change (t)                  -0.300
  Cargo (t, + loaded)                2,599.030

Cargo loaded: 2,599.030 t
