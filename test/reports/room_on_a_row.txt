Barge draft survey
  Vessel  vessel.csv
  Table   table.csv
  Survey  survey.csv

1. Mean of each pair                    Before              After
  Bow, port (m)                          2.700              0.540
  Bow, starboard (m)                     2.740              0.560
  Bow mean (m)                           2.720              0.550
  Middle, port (m)                       2.860              0.620
  Middle, starboard (m)                  2.900              0.650
  Middle mean (m)                        2.880              0.635
  Stern, port (m)                        2.980              0.750
  Stern, starboard (m)                   2.940              0.770
  Stern mean (m)                         2.960              0.760

2. Mean for hull bending                Before              After
  Mean draft (m)                         2.870              0.640
    = (1 x bow + 6 x middle + 1 x stern) / (1 + 6 + 1)

3. Hydrostatic table                    Before              After
  Shallower row
    Draft (m)                            2.500              0.500
    Displacement (t)                 2,187.500            415.500
    Tonnes per cm                        9.300              8.420
    LCF (m, + aft of middle)            -0.150              0.690
  Deeper row
    Draft (m)                            3.000              1.000
    Displacement (t)                 2,658.000            842.000
    Tonnes per cm                        9.520              8.640
    LCF (m, + aft of middle)            -0.360              0.480
  Interpolated at the mean draft
    Draft (m)                            2.870              0.640
    Displacement (t)                 2,535.670            534.920
    Tonnes per cm                        9.4628             8.4816
    LCF (m, + aft of middle)            -0.3054             0.6312

4. Trim correction                      Before              After
  Trim (m, + stern deeper)               0.240              0.210
  Length between marks (m)              54.000             54.000
  Trim correction (t)                   -1.284              2.082
    = trim x LCF / length x 100 x tonnes per cm
  Corrected for trim (t)             2,534.386            537.002

5. Density correction                   Before              After
  Measured density (t/m3)                1.014              1.012
  Table density (t/m3)                   1.025              1.025
  Corrected for density (t)          2,507.188            530.191
    = corrected for trim x measured density / table density

6. Cargo                                Before              After
  Ballast (t)                           12.500             60.000
  Fuel (t)                               3.900              4.200

                                        Change
  Displacement change (t)           -1,976.997
  Less ballast change (t)               47.500
  Less fuel change (t)                   0.300
  Cargo (t, + loaded)               -2,024.797

7. Room to the load draft               Before              After
  Load draft (m)                         3.000              3.000
  Shallower row
    Draft (m)                            2.500              2.500
    Displacement (t)                 2,187.500          2,187.500
  Deeper row
    Draft (m)                            3.000              3.000
    Displacement (t)                 2,658.000          2,658.000
  At the load draft (t)              2,658.000          2,658.000
  In this water (t)                  2,629.475          2,624.289
    = at the load draft x measured density / table density
  Room left (t, - overloaded)          122.287          2,094.098
    = in this water - corrected for density

Cargo discharged: 2,024.797 t
