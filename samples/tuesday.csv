time,temp,pressure,volts
00:00,19.0,1010.3,3.320
00:15,12.4,1012.5,3.226
00:30,8.8,1009.6,3.274
00:45,11.1,1008.0,3.350
01:00,15.6,1011.4,3.263
01:15,12.8,1017.4,3.310
01:30,7.4,1018.8,3.237
01:45,11.4,1016.5,3.307
02:00,1.1,1012.1,3.286
02:15,10.3,1014.9,3.222
02:30,12.4,1006.0,3.215
02:45,18.7,1016.5,3.371
03:00,8.4,1014.2,3.186
03:15,12.4,1014.8,3.259
03:30,14.7,1010.4,3.198
03:45,9.2,1010.2,3.303
04:00,11.4,1010.7,3.333
04:15,10.7,1009.3,3.417
04:30,8.4,1012.9,3.261
04:45,8.7,1014.3,3.358
05:00,11.2,1011.9,3.334
05:15,7.6,1015.4,3.377
05:30,10.6,1010.4,3.315
05:45,18.1,1005.2,3.286
06:00,13.5,1021.0,3.230
06:15,14.2,1011.4,3.323
06:30,,1017.9,3.380
06:45,12.8,1012.7,3.392
07:00,13.9,1018.6,3.289
07:15,12.6,1013.6,3.311
07:30,8.3,1008.6,3.334
07:45,13.8,1006.5,3.327
08:00,16.1,1009.1,3.351
08:15,8.4,1013.9,3.373
08:30,14.6,1015.6,3.318
08:45,10.9,1009.2,3.337
09:00,,1012.2,3.259
09:15,10.1,1010.9,3.290
09:30,13.7,1013.5,3.358
09:45,14.4,1022.3,3.288
10:00,12.4,1017.3,3.300
10:15,16.0,1015.0,3.225
10:30,8.8,1015.3,3.313
10:45,12.0,1017.9,3.352
11:00,13.5,1014.5,3.304
11:15,14.1,1009.6,3.310
11:30,13.5,1021.5,3.379
11:45,10.9,1007.7,3.295
12:00,8.8,1015.4,3.309
12:15,13.2,1009.8,3.345
12:30,,1010.9,3.348
12:45,11.7,1012.3,3.279
13:00,14.4,1008.0,3.355
13:15,12.3,1010.3,3.303
13:30,14.2,1014.5,3.218
13:45,17.0,1013.1,3.267
14:00,9.4,1015.8,3.301
14:15,9.0,1014.2,3.314
14:30,7.2,1005.1,3.296
14:45,11.4,1014.1,3.221
15:00,9.9,1016.4,3.312
15:15,9.7,1003.1,3.317
15:30,17.2,1009.9,3.289
15:45,14.1,1012.8,3.353
16:00,15.5,1010.4,3.309
16:15,10.8,1015.3,3.300
16:30,13.2,1013.7,3.419
16:45,6.5,1015.3,3.330
17:00,9.8,1007.7,3.244
17:15,13.4,1003.5,3.269
17:30,15.0,1015.7,3.292
17:45,9.7,1007.0,3.319
18:00,17.2,1012.8,3.275
18:15,11.3,1018.3,3.312
18:30,13.5,1017.3,3.249
18:45,12.3,1018.8,3.270
19:00,14.6,1012.2,3.298
19:15,7.6,1014.7,3.271
19:30,,1016.4,3.370
19:45,11.4,1006.8,3.317
20:00,8.8,1007.0,3.419
20:15,12.8,1006.2,3.233
20:30,16.5,1017.3,3.304
20:45,10.0,1010.8,3.283
21:00,14.7,1017.2,3.265
21:15,12.9,1010.3,3.307
21:30,12.2,1013.1,3.205
21:45,12.5,1013.1,3.242
22:00,10.8,1015.7,3.288
22:15,12.0,1013.1,3.269
22:30,12.7,1009.0,3.260
22:45,7.3,1014.6,3.322
23:00,9.6,1013.7,3.364
23:15,12.3,1009.7,3.346
23:30,6.3,1015.8,3.274
23:45,16.1,1004.4,3.273
