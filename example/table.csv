draft_m,displacement_t,tonnes_per_cm,lcf_aft_m
0.50,415.5,8.42,0.69
1.00,842.0,8.64,0.48
1.50,1279.5,8.86,0.27
2.00,1728.0,9.08,0.06
2.50,2187.5,9.30,-0.15
3.00,2658.0,9.52,-0.36
3.50,3139.5,9.74,-0.57
