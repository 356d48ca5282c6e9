Barge draft survey
  Vessel  vessel.csv
  Table   table.csv
  Survey  survey.csv

1. Mean of each pair                    Before              After
  Bow, port (m)                          0.540              2.700
  Bow, starboard (m)                     0.560              2.740
  Bow mean (m)                           0.550              2.720
  Middle, port (m)                       0.620              2.860
  Middle, starboard (m)                  0.650              2.900
  Middle mean (m)                        0.635              2.880
  Stern, port (m)                        0.750              2.980
  Stern, starboard (m)                   0.770              2.940
  Stern mean (m)                         0.760              2.960

1a. Marks to perpendiculars             Before              After
  Apparent trim (m)                      0.210              0.240
  Length between marks (m)              54.000             54.000
  Bow marks (m, + aft)                   4.000              4.000
  Bow correction (m)                    -0.015556          -0.017778
  Bow draft (m)                          0.534444           2.702222
  Middle marks (m, + aft)                1.500              1.500
  Middle correction (m)                 -0.005833          -0.006667
  Middle draft (m)                       0.629167           2.873333
  Stern marks (m, + aft)                -2.000             -2.000
  Stern correction (m)                   0.007778           0.008889
  Stern draft (m)                        0.767778           2.968889
    correction = -apparent trim x marks aft / length between marks

2. Mean for hull bending                Before              After
  Mean draft (m)                         0.634653           2.863889
    = (1 x bow + 6 x middle + 1 x stern) / (1 + 6 + 1)

3. Hydrostatic table                    Before              After
  Shallower row
    Draft (m)                            0.500              2.500
    Displacement (t)                   415.500          2,187.500
    Tonnes per cm                        8.420              9.300
    LCF (m, + aft of middle)             0.690             -0.150
  Deeper row
    Draft (m)                            1.000              3.000
    Displacement (t)                   842.000          2,658.000
    Tonnes per cm                        8.640              9.520
    LCF (m, + aft of middle)             0.480             -0.360
  Interpolated at the mean draft
    Draft (m)                            0.634653           2.863889
    Displacement (t)                   530.359          2,529.920
    Tonnes per cm                        8.4792             9.4601
    LCF (m, + aft of middle)             0.633446          -0.302833

4. Trim correction                      Before              After
  Trim (m, + stern deeper)               0.233334           0.266667
  Between perpendiculars (m)            60.000             60.000
  Trim correction (t)                    2.089             -1.273
    = trim x LCF / length x 100 x tonnes per cm
  Corrected for trim (t)               532.448          2,528.647

5. Density correction                   Before              After
  Measured density (t/m3)                0.950              1.050
  Table density (t/m3)                   1.025              1.025
  Corrected for density (t)            493.488          2,590.321
    = corrected for trim x measured density / table density

6. Cargo                                Before              After
  Ballast (t)                           60.000             12.500
  Fuel (t)                               4.200              3.900

                                        Change
  Displacement change (t)            2,096.833
  Less ballast change (t)              -47.500
  Less fuel change (t)                  -0.300
  Cargo (t, + loaded)                2,144.633

Cargo loaded: 2,144.633 t
