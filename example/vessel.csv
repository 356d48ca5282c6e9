item,value
length_between_marks_m,54
end_weight,1
middle_weight,6
table_density_t_m3,1.025
