name,adult_m,max_m,crown_m,growth_cm,lifespan,seedlings,spread_m,light_need,drought_tolerance,palatability
Weira,8,20,15,28,320,2,20,10,70,90
Tid,12,35,13,40,280,1.5,15,30,55,45
Zigba,12,35,17,35,400,1.5,15,6,25,60
Tikur Inchet,11,30,16,55,160,1.5,20,14,25,95
Birbira,8,22,14,60,110,2,10,14,40,55
Wanza,8,20,16,70,120,1.5,20,40,45,80
Bisana,8,18,12,85,70,2,20,45,55,15
Warka,9,24,26,50,300,0.3,40,50,50,95
