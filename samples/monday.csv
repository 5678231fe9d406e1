time,temp,pressure,volts
00:00,15.9,1018.8,3.303
00:15,9.7,1007.5,3.323
00:30,12.6,1013.5,3.327
00:45,9.3,1017.3,3.301
01:00,,1022.6,3.310
01:15,11.6,1003.9,3.270
01:30,12.7,1017.1,3.335
01:45,12.4,1010.1,3.301
02:00,12.6,1017.4,3.297
02:15,12.6,1007.6,3.275
02:30,17.9,1012.6,3.333
02:45,13.9,1010.7,3.186
03:00,14.2,1007.8,3.278
03:15,15.8,1015.7,3.251
03:30,14.2,1013.6,3.315
03:45,9.0,1007.1,3.276
04:00,9.7,1016.0,3.213
04:15,,1009.4,3.336
04:30,16.5,1014.7,3.367
04:45,11.6,1015.3,3.352
05:00,12.5,1008.1,3.323
05:15,10.3,1018.0,3.281
05:30,11.5,1018.0,3.305
05:45,11.9,1016.6,3.206
06:00,13.3,1008.5,3.251
06:15,10.8,1016.6,3.253
06:30,8.5,1012.9,3.271
06:45,14.2,1009.1,3.252
07:00,14.1,1013.5,3.329
07:15,15.6,1015.1,3.215
07:30,,1020.7,3.290
07:45,10.9,1019.7,3.308
08:00,15.2,1016.6,3.289
08:15,12.9,1010.6,3.295
08:30,,1008.7,3.275
08:45,15.1,1009.8,3.334
09:00,17.0,1018.4,3.266
09:15,,1013.3,3.291
09:30,14.9,1018.1,3.342
09:45,16.0,1010.3,3.290
10:00,13.1,1008.4,3.312
10:15,16.3,1009.9,3.280
10:30,14.4,1014.2,3.400
10:45,10.8,1015.2,3.267
11:00,11.9,1008.9,3.300
11:15,12.4,1020.2,3.322
11:30,10.3,1012.0,3.391
11:45,6.0,1009.1,3.297
12:00,13.2,1018.8,3.270
12:15,12.8,1011.3,3.264
12:30,9.2,1020.2,3.308
12:45,11.7,1007.5,3.430
13:00,10.9,1015.3,3.256
13:15,6.9,1008.4,3.386
13:30,3.3,1014.1,3.308
13:45,16.8,1017.3,3.396
14:00,12.2,1007.6,3.326
14:15,9.6,1010.9,3.397
14:30,18.0,1010.6,3.342
14:45,14.9,1014.5,3.305
15:00,13.3,1005.7,3.263
15:15,15.5,1009.3,3.345
15:30,14.1,1014.5,3.350
15:45,9.5,1009.9,3.311
16:00,12.2,1012.4,3.289
16:15,10.8,1013.9,3.291
16:30,15.1,1012.7,3.323
16:45,13.2,1012.9,3.277
17:00,6.3,1020.3,3.335
17:15,10.6,1011.2,3.303
17:30,12.4,1013.1,3.342
17:45,11.7,1009.7,3.313
18:00,18.8,1007.5,3.324
18:15,11.7,1004.7,3.206
18:30,10.3,1007.5,3.296
18:45,15.7,1013.0,3.321
19:00,15.3,1012.5,3.259
19:15,8.5,1010.4,3.327
19:30,9.6,1020.1,3.333
19:45,10.4,1007.9,3.282
20:00,12.0,1013.8,3.301
20:15,13.2,1014.4,3.309
20:30,10.7,1019.9,3.200
20:45,12.3,1005.9,3.299
21:00,13.8,1012.2,3.324
21:15,3.4,1012.2,3.322
21:30,14.2,1011.4,3.322
21:45,11.0,1016.4,3.309
22:00,14.2,1004.8,3.345
22:15,7.8,1014.9,3.348
22:30,11.0,1007.2,3.300
22:45,13.1,1014.8,3.241
23:00,14.0,1009.5,3.264
23:15,13.7,1018.7,3.311
23:30,11.0,1012.4,3.283
23:45,13.3,1012.6,3.394
