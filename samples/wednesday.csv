time,temp,pressure,volts
00:00,54.1,1018.0,3.253
00:15,59.0,1013.6,3.303
00:30,53.4,1015.9,3.356
00:45,53.4,1007.4,3.311
01:00,46.4,1007.0,3.219
01:15,52.3,1019.2,3.333
01:30,53.2,1014.0,3.338
01:45,49.0,1017.6,3.245
02:00,45.9,1017.4,3.190
02:15,57.9,1014.8,3.316
02:30,59.2,1012.1,3.270
02:45,50.3,1010.2,3.331
03:00,43.5,1008.6,3.252
03:15,42.3,1019.0,3.296
03:30,62.5,1005.1,3.354
03:45,49.7,1014.8,3.392
04:00,53.2,1014.4,3.392
04:15,40.6,9999,3.251
04:30,51.1,1019.6,3.310
04:45,52.4,1019.1,3.322
05:00,64.7,1005.4,3.120
05:15,52.9,1017.8,3.331
05:30,55.4,1016.9,3.278
05:45,51.6,1015.3,3.268
06:00,57.8,1010.6,3.241
06:15,55.2,1008.8,3.264
06:30,59.6,1011.3,3.228
06:45,57.2,1009.5,3.431
07:00,,1012.8,3.243
07:15,57.2,1008.8,3.253
07:30,49.4,1009.8,3.280
07:45,49.1,1012.9,3.289
08:00,47.4,1003.8,3.300
08:15,59.6,1011.4,3.343
08:30,48.7,1016.9,3.285
08:45,58.6,1018.1,3.311
09:00,52.2,1015.6,3.312
09:15,49.8,1007.3,3.331
09:30,51.5,1016.2,3.327
09:45,48.6,1014.8,3.340
10:00,58.0,1010.1,3.287
10:15,56.3,1015.6,3.287
10:30,55.4,1016.0,3.287
10:45,46.4,1011.8,3.287
11:00,54.8,1009.9,3.287
11:15,58.2,1005.4,3.287
11:30,66.5,1013.3,3.287
11:45,42.7,1021.7,3.287
12:00,53.3,1005.4,3.287
12:15,48.0,1011.4,3.287
12:30,49.8,1011.3,3.287
12:45,52.1,1009.9,3.287
13:00,59.3,1009.9,3.287
13:15,54.3,1011.2,3.287
13:30,42.7,1017.9,3.287
13:45,50.4,1015.9,3.287
14:00,51.5,1015.1,3.287
14:15,51.5,1015.3,3.287
14:30,53.9,1012.6,3.287
14:45,45.8,1012.6,3.287
15:00,48.2,1015.1,3.287
15:15,53.3,1014.4,3.287
15:30,64.1,1011.8,3.287
15:45,56.9,1011.5,3.287
16:00,49.2,1011.0,3.316
16:15,58.1,1007.0,3.273
16:30,56.6,1014.2,3.252
16:45,58.9,1007.8,3.361
17:00,48.9,1014.6,3.222
17:15,53.8,1011.5,3.248
17:30,45.5,9999,3.347
17:45,56.1,1019.8,3.219
18:00,61.3,1008.8,3.296
18:15,59.6,1015.3,3.232
18:30,55.7,1007.3,3.293
18:45,46.7,1012.7,3.297
19:00,53.8,1011.8,3.319
19:15,54.9,1013.4,3.310
19:30,61.1,1018.3,3.256
19:45,44.5,1006.7,3.257
20:00,54.3,1008.2,3.295
20:15,51.1,1014.3,3.293
20:30,44.3,1010.1,3.302
20:45,57.0,1008.0,3.244
21:00,49.9,1016.0,3.269
21:15,58.1,1002.2,3.300
21:30,53.5,1010.6,3.269
21:45,45.1,1008.4,3.294
22:00,56.1,1011.6,3.368
22:15,58.7,1008.7,3.294
22:30,55.3,1015.9,3.321
22:45,60.4,1013.7,3.376
23:00,51.2,1019.0,3.216
23:15,,1012.7,3.335
23:30,48.3,1013.5,3.322
23:45,58.1,1013.3,3.272
