Barge draft survey
  Vessel  vessel.csv
  Table   table.csv
  Survey  survey.csv

1. Mean of each pair                    Before              After
  Bow, port (m)                          0.500              3.500
  Bow, starboard (m)                     0.500              3.500
  Bow mean (m)                           0.500              3.500
  Middle, port (m)                       0.500              3.500
  Middle, starboard (m)                  0.500              3.500
  Middle mean (m)                        0.500              3.500
  Stern, port (m)                        0.500              3.500
  Stern, starboard (m)                   0.500              3.500
  Stern mean (m)                         0.500              3.500

2. Mean for hull bending                Before              After
  Mean draft (m)                         0.500              3.500
    = (1 x bow + 6 x middle + 1 x stern) / (1 + 6 + 1)

3. Hydrostatic table                    Before              After
  Shallower row
    Draft (m)                            0.500              3.000
    Displacement (t)                   415.500          2,658.000
    Tonnes per cm                        8.420              9.520
    LCF (m, + aft of middle)             0.690             -0.360
  Deeper row
    Draft (m)                            1.000              3.500
    Displacement (t)                   842.000          3,139.500
    Tonnes per cm                        8.640              9.740
    LCF (m, + aft of middle)             0.480             -0.570
  Interpolated at the mean draft
    Draft (m)                            0.500              3.500
    Displacement (t)                   415.500          3,139.500
    Tonnes per cm                        8.420              9.740
    LCF (m, + aft of middle)             0.690             -0.570

4. Trim correction                      Before              After
  Trim (m, + stern deeper)               0.000              0.000
  Length between marks (m)              54.000             54.000
  Trim correction (t)                    0.000              0.000
    = trim x LCF / length x 100 x tonnes per cm
  Corrected for trim (t)               415.500          3,139.500

5. Density correction                   Before              After
  Measured density (t/m3)                1.025              1.025
  Table density (t/m3)                   1.025              1.025
  Corrected for density (t)            415.500          3,139.500
    = corrected for trim x measured density / table density

6. Cargo                                Before              After
  Ballast (t)                           60.000          2,784.300
  Fuel (t)                               4.200              3.900

                                        Change
  Displacement change (t)            2,724.000
  Less ballast change (t)            2,724.300
  Less fuel change (t)                  -0.300
  Cargo (t, + loaded)                    0.000

Cargo loaded: 0.000 t
