Barge draft survey
  Vessel  vessel.csv
  Table   table.csv
  Survey  survey.csv

1. Mean of each pair                    Before              After
  Bow, port (m)                          2.750              0.040
  Bow, starboard (m)                     2.770              0.060
  Bow mean (m)                           2.760              0.050
  Middle, port (m)                       2.480              0.660
  Middle, starboard (m)                  2.490              0.680
  Middle mean (m)                        2.485              0.670
  Stern, port (m)                        2.210              1.210
  Stern, starboard (m)                   2.230              1.230
  Stern mean (m)                         2.220              1.220

1a. Marks to perpendiculars             Before              After
  Apparent trim (m)                     -0.540              1.170
  Length between marks (m)              54.000             54.000
  Bow marks (m, + aft)                   4.000              4.000
  Bow correction (m)                     0.040             -0.086667
  Bow draft (m)                          2.800             -0.036667
  Middle marks (m, + aft)                1.500              1.500
  Middle correction (m)                  0.015             -0.0325
  Middle draft (m)                       2.500              0.6375
  Stern marks (m, + aft)                -2.000             -2.000
  Stern correction (m)                  -0.020              0.043333
  Stern draft (m)                        2.200              1.263333
    correction = -apparent trim x marks aft / length between marks

2. Mean for hull bending                Before              After
  Mean draft (m)                         2.500              0.631458
    = (1 x bow + 6 x middle + 1 x stern) / (1 + 6 + 1)

3. Hydrostatic table                    Before              After
  Shallower row
    Draft (m)                            2.000              0.500
    Displacement (t)                 1,728.000            415.500
    Tonnes per cm                        9.080              8.420
    LCF (m, + aft of middle)             0.060              0.690
  Deeper row
    Draft (m)                            2.500              1.000
    Displacement (t)                 2,187.500            842.000
    Tonnes per cm                        9.300              8.640
    LCF (m, + aft of middle)            -0.150              0.480
  Interpolated at the mean draft
    Draft (m)                            2.500              0.631458
    Displacement (t)                 2,187.500            527.634
    Tonnes per cm                        9.300              8.4778
    LCF (m, + aft of middle)            -0.150              0.634788

4. Trim correction                      Before              After
  Trim (m, + stern deeper)              -0.600              1.300
  Between perpendiculars (m)            60.000             60.000
  Trim correction (t)                    1.395             11.660
    = trim x LCF / length x 100 x tonnes per cm
  Shallower MTC row
    Draft (m)                            2.000              0.500
    MTC (t m per cm)                    47.000             38.200
  Deeper MTC row
    Draft (m)                            3.000              1.500
    MTC (t m per cm)                    53.500             43.900
  Second trim correction (t)             1.950              8.028
    = 50 x trim x trim / length x rise in MTC / rise in draft
  Corrected for trim (t)             2,190.845            547.322

5. Density correction                   Before              After
  Measured density (t/m3)                1.012              1.014
  Table density (t/m3)                   1.025              1.025
  Corrected for density (t)          2,163.059            541.448
    = corrected for trim x measured density / table density

6. Cargo                                Before              After
  Ballast (t)                            0.000             12.500
  Fuel (t)                               4.200              3.900

                                        Change
  Displacement change (t)           -1,621.611
  Less ballast change (t)               12.500
  Less fuel change (t)                  -0.300
  Cargo (t, + loaded)               -1,633.811

Cargo discharged: 1,633.811 t
