species,east_m,south_m,height_m,age
Bisana,99,37,15,50
Bisana,77,38,2.1,
Weira,111,40,19,180
Birbira,71,41,15,65
Zigba,116,43,24,275
Weira,66,45,16,280
Weira,97,45,12,190
Tid,107,46,22,175
Weira,131,46,14,280
Weira,63,47,16,265
Weira,73,47,17,175
Birbira,113,48,15,95
Weira,122,48,14,175
Bisana,82,49,3.9,
Weira,93,49,17,265
Weira,100,49,16,265
Weira,102,50,13,175
Weira,92,51,13,215
Birbira,95,52,17,65
Tid,107,52,32,190
Bisana,71,53,15,40
Weira,82,53,17,190
Tid,121,53,30,240
Birbira,126,53,1.2,
Zigba,55,54,22,235
Tid,68,54,30,200
Weira,102,55,13,245
Weira,146,55,13,205
Wanza,90,56,15,105
Birbira,55,57,20,65
Bisana,83,57,4.8,
Weira,63,58,16,225
Bisana,110,58,14,50
Weira,125,58,12,205
Weira,76,59,18,215
Bisana,133,59,2.8,
Zigba,67,61,29,285
Tid,109,62,23,240
Tid,125,62,31,225
Wanza,72,63,15,105
Birbira,75,63,18,95
Warka,113,63,15,185
Tid,132,63,3.0,
Bisana,98,64,12,40
Wanza,75,65,14,90
Bisana,113,65,15,60
Wanza,151,65,13,100
Weira,93,66,15,205
Tid,140,66,25,155
Bisana,115,67,16,40
Tid,48,68,23,210
Weira,66,68,17,285
Tid,156,68,30,180
Weira,89,69,18,185
Weira,137,69,15,210
Bisana,108,70,0.8,
Tid,124,70,24,155
Weira,173,70,13,205
Warka,58,71,21,250
Birbira,79,72,14,70
Bisana,95,73,14,60
Birbira,110,73,14,75
Tid,150,73,28,190
Birbira,177,73,16,70
Weira,125,74,17,190
Bisana,64,75,1.4,
Tid,45,76,29,200
Weira,70,76,13,220
Tid,122,76,32,215
Bisana,163,76,12,45
Weira,184,76,17,230
Tikur Inchet,117,77,26,110
Birbira,132,77,18,85
Tid,171,77,23,175
Tikur Inchet,140,79,23,140
Birbira,151,79,17,80
Bisana,49,80,0.7,
Weira,130,80,15,245
Tid,50,81,31,220
Birbira,89,81,17,85
Bisana,179,81,13,60
Birbira,122,82,0.7,
Weira,125,82,13,285
Bisana,70,83,16,45
Wanza,100,83,13,85
Bisana,142,83,15,45
Birbira,135,85,21,70
Tikur Inchet,163,85,26,120
Weira,56,86,16,230
Bisana,71,86,13,35
Tid,144,86,25,190
Tid,155,86,24,185
Birbira,179,86,15,70
Tid,189,86,31,195
Weira,41,87,14,180
Tid,62,88,33,215
Zigba,45,89,32,285
Weira,83,89,13,250
Birbira,59,90,16,70
Zigba,133,91,24,255
Tid,145,91,31,175
Weira,177,91,19,265
Birbira,77,92,4.5,
Bisana,86,93,13,45
Tid,152,93,23,155
Wanza,144,94,13,70
Zigba,130,96,25,285
Bisana,136,96,0.8,
Tid,182,97,26,225
Bisana,185,97,4.0,
Tid,160,98,28,160
Tid,134,100,26,185
Weira,143,100,12,225
Bisana,137,101,16,45
Weira,156,101,18,200
Weira,46,102,16,210
Tid,174,102,25,170
Weira,76,103,17,205
Weira,164,103,13,285
Weira,175,104,17,280
Weira,81,105,17,175
Weira,98,105,14,245
Weira,127,105,13,215
Weira,49,106,13,210
Tikur Inchet,72,106,28,95
Tikur Inchet,88,106,24,105
Tid,90,106,27,150
Tikur Inchet,152,107,21,130
Zigba,188,107,25,350
Tid,79,108,23,245
Warka,139,108,18,180
Weira,136,110,16,265
Birbira,73,111,14,90
Weira,134,113,17,255
Tid,162,113,23,180
Tid,94,114,29,170
Birbira,180,114,19,65
Bisana,71,115,16,60
Birbira,89,115,19,60
Bisana,123,115,14,50
Tid,176,115,32,180
Bisana,66,116,13,60
Zigba,99,116,29,345
Bisana,119,116,17,40
Tid,131,116,32,200
Birbira,187,116,20,80
Birbira,126,117,1.0,
Weira,139,117,13,280
Tikur Inchet,165,117,20,90
Birbira,172,117,19,70
Birbira,154,118,1.4,
Weira,52,119,15,190
Birbira,157,119,2.8,
Tid,77,120,27,180
Tid,128,120,28,160
Tid,154,120,3.4,
Birbira,88,121,19,65
Birbira,133,121,15,60
Bisana,64,123,3.4,
Zigba,85,126,22,275
Bisana,146,126,15,50
Bisana,61,127,4.5,
Zigba,68,127,30,315
Birbira,125,127,20,70
Tid,168,127,30,210
Wanza,70,128,13,90
Tid,124,128,25,165
Tid,133,128,25,195
Wanza,78,130,17,75
Weira,101,130,15,240
Wanza,119,130,13,90
Weira,138,130,16,205
Bisana,140,130,3.4,
Tikur Inchet,178,130,28,105
Wanza,72,131,17,65
Weira,124,131,17,205
Tid,150,131,25,165
Zigba,87,134,24,225
Tikur Inchet,85,138,23,95
Weira,103,138,17,270
Birbira,84,139,14,70
Tid,169,139,26,215
Zigba,118,140,29,255
Tikur Inchet,137,140,27,140
Wanza,134,141,13,80
Wanza,157,141,15,90
Weira,144,142,15,250
Bisana,82,143,1.1,
Tid,93,143,27,180
Zigba,95,143,28,315
Tid,163,143,26,165
Bisana,116,145,4.4,
Tid,128,145,26,230
Birbira,153,145,15,70
Weira,155,145,13,265
Birbira,76,148,19,60
Birbira,82,148,16,90
Weira,121,154,18,260
Zigba,116,157,27,325
Zigba,91,158,29,290
Weira,122,159,14,235
