item,before,after
bow_port_m,0.54,2.70
bow_starboard_m,0.56,2.74
middle_port_m,0.62,2.86
middle_starboard_m,0.65,2.90
stern_port_m,0.75,2.98
stern_starboard_m,0.77,2.94
density_t_m3,1.012,1.014
ballast_t,60,12.5
fuel_t,4.2,3.9
