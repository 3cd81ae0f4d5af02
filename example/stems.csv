stem,species,position_cm,diameter_mm
101,pine,0,414
101,pine,20,394
101,pine,40,377
101,pine,60,366
101,pine,80,359
101,pine,100,352
101,pine,120,347
101,pine,140,346
101,pine,160,342
101,pine,180,339
101,pine,200,336
101,pine,220,336
101,pine,240,333
101,pine,260,331
101,pine,280,330
101,pine,300,328
101,pine,320,326
101,pine,340,324
101,pine,360,337
101,pine,380,322
101,pine,400,320
101,pine,420,318
101,pine,440,316
101,pine,460,313
101,pine,480,313
101,pine,500,311
101,pine,520,337
101,pine,540,307
101,pine,560,305
101,pine,580,303
101,pine,600,300
101,pine,620,300
101,pine,640,296
101,pine,660,296
101,pine,680,293
101,pine,700,291
101,pine,720,288
101,pine,740,300
101,pine,760,284
101,pine,780,281
101,pine,800,280
101,pine,820,277
101,pine,840,275
101,pine,860,273
101,pine,880,300
101,pine,900,268
101,pine,920,267
101,pine,940,264
101,pine,960,260
101,pine,980,258
101,pine,1000,277
101,pine,1020,254
101,pine,1040,251
101,pine,1060,249
101,pine,1080,247
101,pine,1100,243
101,pine,1120,241
101,pine,1140,239
101,pine,1160,236
101,pine,1180,233
101,pine,1200,231
101,pine,1220,236
101,pine,1240,225
101,pine,1260,221
101,pine,1280,221
101,pine,1300,217
101,pine,1320,215
101,pine,1340,212
101,pine,1360,208
101,pine,1380,233
101,pine,1400,204
101,pine,1420,199
101,pine,1440,197
101,pine,1460,194
101,pine,1480,191
101,pine,1500,188
101,pine,1520,186
101,pine,1540,183
101,pine,1560,200
101,pine,1580,177
101,pine,1600,174
101,pine,1620,171
101,pine,1640,168
101,pine,1660,164
101,pine,1680,162
101,pine,1700,159
101,pine,1720,169
101,pine,1740,152
101,pine,1760,150
101,pine,1780,167
101,pine,1800,142
101,pine,1820,139
101,pine,1840,136
101,pine,1860,133
101,pine,1880,145
101,pine,1900,126
101,pine,1920,123
101,pine,1940,119
101,pine,1960,116
101,pine,1980,113
101,pine,2000,108
101,pine,2020,105
101,pine,2040,101
101,pine,2060,116
101,pine,2080,94
101,pine,2100,91
101,pine,2120,87
101,pine,2140,84
101,pine,2160,79
101,pine,2180,103
101,pine,2200,70
101,pine,2220,68
101,pine,2240,62
102,spruce,0,384
102,spruce,20,363
102,spruce,40,351
102,spruce,60,339
102,spruce,80,331
102,spruce,100,327
102,spruce,120,322
102,spruce,140,319
102,spruce,160,317
102,spruce,180,315
102,spruce,200,311
102,spruce,220,311
102,spruce,240,308
102,spruce,260,306
102,spruce,280,304
102,spruce,300,303
102,spruce,320,301
102,spruce,340,299
102,spruce,360,298
102,spruce,380,297
102,spruce,400,295
102,spruce,420,295
102,spruce,440,291
102,spruce,460,292
102,spruce,480,318
102,spruce,500,288
102,spruce,520,285
102,spruce,540,284
102,spruce,560,282
102,spruce,580,279
102,spruce,600,288
102,spruce,620,274
102,spruce,640,272
102,spruce,660,271
102,spruce,680,269
102,spruce,700,268
102,spruce,720,265
102,spruce,740,264
102,spruce,760,261
102,spruce,780,259
102,spruce,800,282
102,spruce,820,253
102,spruce,840,251
102,spruce,860,250
102,spruce,880,248
102,spruce,900,244
102,spruce,920,269
102,spruce,940,241
102,spruce,960,238
102,spruce,980,237
102,spruce,1000,234
102,spruce,1020,232
102,spruce,1040,229
102,spruce,1060,226
102,spruce,1080,225
102,spruce,1100,221
102,spruce,1120,246
102,spruce,1140,216
102,spruce,1160,214
102,spruce,1180,231
102,spruce,1200,209
102,spruce,1220,206
102,spruce,1240,203
102,spruce,1260,201
102,spruce,1280,199
102,spruce,1300,206
102,spruce,1320,193
102,spruce,1340,189
102,spruce,1360,187
102,spruce,1380,185
102,spruce,1400,181
102,spruce,1420,180
102,spruce,1440,177
102,spruce,1460,200
102,spruce,1480,171
102,spruce,1500,169
102,spruce,1520,166
102,spruce,1540,162
102,spruce,1560,159
102,spruce,1580,156
102,spruce,1600,153
102,spruce,1620,151
102,spruce,1640,176
102,spruce,1660,144
102,spruce,1680,141
102,spruce,1700,157
102,spruce,1720,136
102,spruce,1740,131
102,spruce,1760,129
102,spruce,1780,125
102,spruce,1800,123
102,spruce,1820,119
102,spruce,1840,117
102,spruce,1860,113
102,spruce,1880,110
102,spruce,1900,128
102,spruce,1920,103
102,spruce,1940,100
102,spruce,1960,95
102,spruce,1980,93
102,spruce,2000,89
102,spruce,2020,85
102,spruce,2040,82
102,spruce,2060,78
102,spruce,2080,75
102,spruce,2100,85
102,spruce,2120,66
102,spruce,2140,63
102,spruce,2160,58
103,pine,0,324
103,pine,20,307
103,pine,40,295
103,pine,60,286
103,pine,80,280
103,pine,100,274
103,pine,120,272
103,pine,140,268
103,pine,160,265
103,pine,180,263
103,pine,200,262
103,pine,220,261
103,pine,240,259
103,pine,260,258
103,pine,280,255
103,pine,300,253
103,pine,320,252
103,pine,340,250
103,pine,360,248
103,pine,380,248
103,pine,400,246
103,pine,420,244
103,pine,440,243
103,pine,460,241
103,pine,480,239
103,pine,500,237
103,pine,520,237
103,pine,540,244
103,pine,560,231
103,pine,580,229
103,pine,600,227
103,pine,620,225
103,pine,640,223
103,pine,660,224
103,pine,680,219
103,pine,700,219
103,pine,720,217
103,pine,740,228
103,pine,760,212
103,pine,780,209
103,pine,800,207
103,pine,820,205
103,pine,840,204
103,pine,860,230
103,pine,880,199
103,pine,900,197
103,pine,920,195
103,pine,940,192
103,pine,960,189
103,pine,980,187
103,pine,1000,185
103,pine,1020,211
103,pine,1040,181
103,pine,1060,178
103,pine,1080,206
103,pine,1100,173
103,pine,1120,172
103,pine,1140,168
103,pine,1160,165
103,pine,1180,163
103,pine,1200,160
103,pine,1220,168
103,pine,1240,156
103,pine,1260,153
103,pine,1280,151
103,pine,1300,148
103,pine,1320,144
103,pine,1340,166
103,pine,1360,140
103,pine,1380,138
103,pine,1400,134
103,pine,1420,132
103,pine,1440,129
103,pine,1460,126
103,pine,1480,123
103,pine,1500,120
103,pine,1520,118
103,pine,1540,114
103,pine,1560,136
103,pine,1580,108
103,pine,1600,107
103,pine,1620,102
103,pine,1640,99
103,pine,1660,95
103,pine,1680,93
103,pine,1700,89
103,pine,1720,86
103,pine,1740,95
103,pine,1760,80
103,pine,1780,77
103,pine,1800,74
103,pine,1820,72
103,pine,1840,67
103,pine,1860,64
103,pine,1880,74
103,pine,1900,54
104,spruce,0,354
104,spruce,20,336
104,spruce,40,322
104,spruce,60,313
104,spruce,80,306
104,spruce,100,301
104,spruce,120,297
104,spruce,140,295
104,spruce,160,291
104,spruce,180,288
104,spruce,200,286
104,spruce,220,284
104,spruce,240,283
104,spruce,260,281
104,spruce,280,281
104,spruce,300,299
104,spruce,320,276
104,spruce,340,275
104,spruce,360,273
104,spruce,380,271
104,spruce,400,268
104,spruce,420,268
104,spruce,440,265
104,spruce,460,265
104,spruce,480,287
104,spruce,500,260
104,spruce,520,259
104,spruce,540,258
104,spruce,560,254
104,spruce,580,252
104,spruce,600,267
104,spruce,620,248
104,spruce,640,248
104,spruce,660,244
104,spruce,680,267
104,spruce,700,240
104,spruce,720,236
104,spruce,740,236
104,spruce,760,234
104,spruce,780,232
104,spruce,800,229
104,spruce,820,226
104,spruce,840,238
104,spruce,860,222
104,spruce,880,220
104,spruce,900,217
104,spruce,920,215
104,spruce,940,213
104,spruce,960,238
104,spruce,980,209
104,spruce,1000,206
104,spruce,1020,203
104,spruce,1040,201
104,spruce,1060,199
104,spruce,1080,197
104,spruce,1100,193
104,spruce,1120,191
104,spruce,1140,188
104,spruce,1160,185
104,spruce,1180,196
104,spruce,1200,181
104,spruce,1220,177
104,spruce,1240,174
104,spruce,1260,173
104,spruce,1280,170
104,spruce,1300,167
104,spruce,1320,165
104,spruce,1340,188
104,spruce,1360,158
104,spruce,1380,155
104,spruce,1400,153
104,spruce,1420,151
104,spruce,1440,147
104,spruce,1460,144
104,spruce,1480,170
104,spruce,1500,138
104,spruce,1520,135
104,spruce,1540,131
104,spruce,1560,128
104,spruce,1580,125
104,spruce,1600,122
104,spruce,1620,121
104,spruce,1640,125
104,spruce,1660,114
104,spruce,1680,109
104,spruce,1700,106
104,spruce,1720,103
104,spruce,1740,100
104,spruce,1760,96
104,spruce,1780,120
104,spruce,1800,90
104,spruce,1820,85
104,spruce,1840,83
104,spruce,1860,102
104,spruce,1880,76
104,spruce,1900,72
104,spruce,1920,68
104,spruce,1940,75
104,spruce,1960,61
104,spruce,1980,56
105,birch,0,348
105,birch,20,331
105,birch,40,316
105,birch,60,306
105,birch,80,301
105,birch,100,296
105,birch,120,291
105,birch,140,289
105,birch,160,286
105,birch,180,283
105,birch,200,280
105,birch,220,279
105,birch,240,277
105,birch,260,274
105,birch,280,271
105,birch,300,272
105,birch,320,268
105,birch,340,266
105,birch,360,265
105,birch,380,263
105,birch,400,290
105,birch,420,261
105,birch,440,257
105,birch,460,283
105,birch,480,253
105,birch,500,251
105,birch,520,249
105,birch,540,247
105,birch,560,243
105,birch,580,242
105,birch,600,239
105,birch,620,238
105,birch,640,235
105,birch,660,240
105,birch,680,230
105,birch,700,228
105,birch,720,224
105,birch,740,224
105,birch,760,238
105,birch,780,217
105,birch,800,215
105,birch,820,211
105,birch,840,210
105,birch,860,208
105,birch,880,205
105,birch,900,202
105,birch,920,200
105,birch,940,197
105,birch,960,194
105,birch,980,219
105,birch,1000,190
105,birch,1020,185
105,birch,1040,183
105,birch,1060,178
105,birch,1080,178
105,birch,1100,176
105,birch,1120,170
105,birch,1140,167
105,birch,1160,166
105,birch,1180,180
105,birch,1200,159
105,birch,1220,156
105,birch,1240,152
105,birch,1260,149
105,birch,1280,146
105,birch,1300,143
105,birch,1320,139
105,birch,1340,136
105,birch,1360,149
105,birch,1380,129
105,birch,1400,126
105,birch,1420,141
105,birch,1440,119
105,birch,1460,116
105,birch,1480,112
105,birch,1500,109
105,birch,1520,122
105,birch,1540,101
105,birch,1560,100
105,birch,1580,94
105,birch,1600,91
105,birch,1620,87
105,birch,1640,83
105,birch,1660,81
105,birch,1680,87
105,birch,1700,72
105,birch,1720,66
105,birch,1740,63
105,birch,1760,60
105,birch,1780,54
106,pine,0,180
106,pine,20,170
106,pine,40,163
106,pine,60,157
106,pine,80,155
106,pine,100,151
106,pine,120,149
106,pine,140,146
106,pine,160,145
106,pine,180,142
106,pine,200,140
106,pine,220,139
106,pine,240,138
106,pine,260,136
106,pine,280,133
106,pine,300,133
106,pine,320,132
106,pine,340,130
106,pine,360,157
106,pine,380,127
106,pine,400,124
106,pine,420,123
106,pine,440,122
106,pine,460,146
106,pine,480,118
106,pine,500,116
106,pine,520,114
106,pine,540,112
106,pine,560,110
106,pine,580,107
106,pine,600,106
106,pine,620,128
106,pine,640,101
106,pine,660,98
106,pine,680,97
106,pine,700,95
106,pine,720,94
106,pine,740,109
106,pine,760,88
106,pine,780,86
106,pine,800,83
106,pine,820,80
106,pine,840,78
106,pine,860,75
106,pine,880,73
106,pine,900,71
106,pine,920,69
106,pine,940,66
106,pine,960,88
106,pine,980,61
106,pine,1000,56
106,pine,1020,54
106,pine,1040,52
106,pine,1060,49
