Barge draft survey
  Vessel  vessel.csv
  Table   table.csv
  Survey  survey.csv

1. Mean of each pair                    Before              After
  Bow, port (m)                          2.950001           2.700
  Bow, starboard (m)                     2.900              2.740
  Bow mean (m)                           2.925001           2.720
  Middle, port (m)                       2.700              2.860
  Middle, starboard (m)                  2.720              2.900
  Middle mean (m)                        2.710              2.880
  Stern, port (m)                        2.440              2.980
  Stern, starboard (m)                   2.460              2.940
  Stern mean (m)                         2.450              2.960

2. Mean for hull bending                Before              After
  Mean draft (m)                         2.7025             2.866667
    = (1 x bow + 4 x middle + 1 x stern) / (1 + 4 + 1)

3. Hydrostatic table                    Before              After
  Shallower row
    Draft (m)                            2.500              2.500
    Displacement (t)                 2,187.500          2,187.500
    Tonnes per cm                        9.300              9.300
    LCF (m, + aft of middle)            -0.150             -0.150
  Deeper row
    Draft (m)                            3.000              3.000
    Displacement (t)                 2,658.000          2,658.000
    Tonnes per cm                        9.520              9.520
    LCF (m, + aft of middle)            -0.360             -0.360
  Interpolated at the mean draft
    Draft (m)                            2.7025             2.866667
    Displacement (t)                 2,378.053          2,532.534
    Tonnes per cm                        9.3891             9.4613
    LCF (m, + aft of middle)            -0.23505           -0.304

4. Trim correction                      Before              After
  Trim (m, + stern deeper)              -0.475001           0.240
  Length between marks (m)              54.000             54.000
  Trim correction (t)                    1.941             -1.278
    = trim x LCF / length x 100 x tonnes per cm
  Corrected for trim (t)             2,379.994          2,531.256

5. Density correction                   Before              After
  Measured density (t/m3)                1.012              1.014
  Table density (t/m3)                   1.025              1.025
  Corrected for density (t)          2,349.809          2,504.091
    = corrected for trim x measured density / table density

6. Cargo                                Before              After
  Ballast (t)                           60.000             12.500
  Fuel (t)                               4.200              3.900

                                        Change
  Displacement change (t)              154.282
  Less ballast change (t)              -47.500
  Less fuel change (t)                  -0.300
  Cargo (t, + loaded)                  202.082

7. Room to the load draft               Before              After
  Load draft (m)                         2.900              2.900
  Shallower row
    Draft (m)                            2.500              2.500
    Displacement (t)                 2,187.500          2,187.500
  Deeper row
    Draft (m)                            3.000              3.000
    Displacement (t)                 2,658.000          2,658.000
  At the load draft (t)              2,563.900          2,563.900
  In this water (t)                  2,531.382          2,536.385
    = at the load draft x measured density / table density
  Room left (t, - overloaded)          181.573             32.294
    = in this water - corrected for density
  Warning: the deepest "before" reading, 2.950001 m, is deeper than the load draft.
  Warning: the deepest "after" reading, 2.980 m, is deeper than the load draft.

Cargo loaded: 202.082 t
