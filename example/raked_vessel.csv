item,value
length_between_marks_m,54
end_weight,1
middle_weight,6
table_density_t_m3,1.025
length_between_perpendiculars_m,60
bow_marks_aft_m,4
middle_marks_aft_m,1.5
stern_marks_aft_m,-2
