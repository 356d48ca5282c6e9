draft_m,displacement_t,tonnes_per_cm,lcf_aft_m,mtc_tm_per_cm
0.5,415.5,8.42,0.69,38.2
1,842,8.64,0.48,41
1.5,1279.5,8.86,0.27,43.9
2,1728,9.08,0.06,47
2.5,2187.5,9.3,-0.15,50.2
3,2658,9.52,-0.36,53.5
3.5,3139.5,9.74,-0.57,57
