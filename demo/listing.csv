file,camera,time,lens,rating
2026-05-02/R5/IMG_0001.CR3,Canon R5,2026-05-02 11:44:03.875,RF 24-70,
2026-05-02/R5/IMG_0001.JPG,Canon R5,2026-05-02 11:44:03.875,RF 24-70,
2026-05-02/R5/IMG_0002.CR3,Canon R5,2026-05-02 11:44:04.000,RF 24-70,
2026-05-02/R5/IMG_0002.JPG,Canon R5,2026-05-02 11:44:04.000,RF 24-70,
2026-05-02/R5/IMG_0003.CR3,Canon R5,2026-05-02 11:44:04.125,RF 24-70,
2026-05-02/R5/IMG_0003.JPG,Canon R5,2026-05-02 11:44:04.125,RF 24-70,
2026-05-02/R5/IMG_0004.CR3,Canon R5,2026-05-02 11:46:19.625,RF 24-70,
2026-05-02/R5/IMG_0004.JPG,Canon R5,2026-05-02 11:46:19.625,RF 24-70,
2026-05-02/R5/IMG_0005.CR3,Canon R5,2026-05-02 11:46:19.750,RF 24-70,
2026-05-02/R5/IMG_0005.JPG,Canon R5,2026-05-02 11:46:19.750,RF 24-70,
2026-05-02/R5/IMG_0006.CR3,Canon R5,2026-05-02 11:46:19.875,RF 24-70,
2026-05-02/R5/IMG_0006.JPG,Canon R5,2026-05-02 11:46:19.875,RF 24-70,
2026-05-02/R5/IMG_0007.CR3,Canon R5,2026-05-02 11:47:50.000,RF 85,
2026-05-02/R5/IMG_0007.JPG,Canon R5,2026-05-02 11:47:50.000,RF 85,
2026-05-02/R5/IMG_0008.CR3,Canon R5,2026-05-02 11:47:50.125,RF 85,
2026-05-02/R5/IMG_0008.JPG,Canon R5,2026-05-02 11:47:50.125,RF 85,
2026-05-02/R5/IMG_0009.CR3,Canon R5,2026-05-02 11:47:50.250,RF 85,
2026-05-02/R5/IMG_0009.JPG,Canon R5,2026-05-02 11:47:50.250,RF 85,
2026-05-02/R5/IMG_0009.xmp,,,,3
2026-05-02/R5/IMG_0010.CR3,Canon R5,2026-05-02 11:48:35.375,RF 24-70,
2026-05-02/R5/IMG_0010.JPG,Canon R5,2026-05-02 11:48:35.375,RF 24-70,
2026-05-02/R5/IMG_0011.CR3,Canon R5,2026-05-02 11:48:41.500,RF 85,
2026-05-02/R5/IMG_0011.JPG,Canon R5,2026-05-02 11:48:41.500,RF 85,
2026-05-02/R5/IMG_0012.CR3,Canon R5,2026-05-02 11:48:42.625,RF 24-70,
2026-05-02/R5/IMG_0012.JPG,Canon R5,2026-05-02 11:48:42.625,RF 24-70,
2026-05-02/R5/IMG_0012.xmp,,,,3
2026-05-02/R5/IMG_0013.CR3,Canon R5,2026-05-02 11:48:42.750,RF 24-70,
2026-05-02/R5/IMG_0013.JPG,Canon R5,2026-05-02 11:48:42.750,RF 24-70,
2026-05-02/R5/IMG_0013.xmp,,,,1
2026-05-02/R5/IMG_0014.CR3,Canon R5,2026-05-02 11:48:42.875,RF 24-70,
2026-05-02/R5/IMG_0014.JPG,Canon R5,2026-05-02 11:48:42.875,RF 24-70,
2026-05-02/R5/IMG_0015.CR3,Canon R5,2026-05-02 12:11:48.250,RF 85,
2026-05-02/R5/IMG_0015.JPG,Canon R5,2026-05-02 12:11:48.250,RF 85,
2026-05-02/R5/IMG_0016.CR3,Canon R5,2026-05-02 12:11:48.375,RF 85,
2026-05-02/R5/IMG_0016.JPG,Canon R5,2026-05-02 12:11:48.375,RF 85,
2026-05-02/R5/IMG_0017.CR3,Canon R5,2026-05-02 12:11:48.500,RF 85,
2026-05-02/R5/IMG_0017.JPG,Canon R5,2026-05-02 12:11:48.500,RF 85,
2026-05-02/R5/IMG_0017.xmp,,,,3
2026-05-02/R5/IMG_0018.CR3,Canon R5,2026-05-02 12:13:18.625,RF 85,
2026-05-02/R5/IMG_0018.JPG,Canon R5,2026-05-02 12:13:18.625,RF 85,
2026-05-02/R5/IMG_0018.xmp,,,,4
2026-05-02/R5/IMG_0019.CR3,Canon R5,2026-05-02 12:13:24.750,RF 24-70,
2026-05-02/R5/IMG_0019.JPG,Canon R5,2026-05-02 12:13:24.750,RF 24-70,
2026-05-02/R5/IMG_0020.CR3,Canon R5,2026-05-02 12:13:24.875,RF 24-70,
2026-05-02/R5/IMG_0020.JPG,Canon R5,2026-05-02 12:13:24.875,RF 24-70,
2026-05-02/R5/IMG_0021.CR3,Canon R5,2026-05-02 12:13:25.000,RF 24-70,
2026-05-02/R5/IMG_0021.JPG,Canon R5,2026-05-02 12:13:25.000,RF 24-70,
2026-05-02/R5/IMG_0022.CR3,Canon R5,2026-05-02 12:13:53.125,RF 85,
2026-05-02/R5/IMG_0022.JPG,Canon R5,2026-05-02 12:13:53.125,RF 85,
2026-05-02/R5/IMG_0022.xmp,,,,-1
2026-05-02/R5/IMG_0023.CR3,Canon R5,2026-05-02 12:13:53.250,RF 85,
2026-05-02/R5/IMG_0023.JPG,Canon R5,2026-05-02 12:13:53.250,RF 85,
2026-05-02/R5/IMG_0024.CR3,Canon R5,2026-05-02 12:13:53.375,RF 85,
2026-05-02/R5/IMG_0024.JPG,Canon R5,2026-05-02 12:13:53.375,RF 85,
2026-05-02/R5/IMG_0025.CR3,Canon R5,2026-05-02 12:13:53.500,RF 85,
2026-05-02/R5/IMG_0025.JPG,Canon R5,2026-05-02 12:13:53.500,RF 85,
2026-05-02/R5/IMG_0026.CR3,Canon R5,2026-05-02 12:13:53.625,RF 85,
2026-05-02/R5/IMG_0026.JPG,Canon R5,2026-05-02 12:13:53.625,RF 85,
2026-05-02/R5/IMG_0026.xmp,,,,5
2026-05-02/R5/IMG_0027.CR3,Canon R5,2026-05-02 12:13:53.750,RF 85,
2026-05-02/R5/IMG_0027.JPG,Canon R5,2026-05-02 12:13:53.750,RF 85,
2026-05-02/R5/IMG_0027.xmp,,,,-1
2026-05-02/R5/IMG_0028.CR3,Canon R5,2026-05-02 12:13:53.875,RF 85,
2026-05-02/R5/IMG_0028.JPG,Canon R5,2026-05-02 12:13:53.875,RF 85,
2026-05-02/R5/IMG_0029.CR3,Canon R5,2026-05-02 12:31:19.375,RF 24-70,
2026-05-02/R5/IMG_0029.JPG,Canon R5,2026-05-02 12:31:19.375,RF 24-70,
2026-05-02/R5/IMG_0030.CR3,Canon R5,2026-05-02 12:32:49.500,RF 85,
2026-05-02/R5/IMG_0030.JPG,Canon R5,2026-05-02 12:32:49.500,RF 85,
2026-05-02/R5/IMG_0030.xmp,,,,1
2026-05-02/R5/IMG_0031.CR3,Canon R5,2026-05-02 12:32:49.625,RF 85,
2026-05-02/R5/IMG_0031.JPG,Canon R5,2026-05-02 12:32:49.625,RF 85,
2026-05-02/R5/IMG_0032.CR3,Canon R5,2026-05-02 12:32:49.750,RF 85,
2026-05-02/R5/IMG_0032.JPG,Canon R5,2026-05-02 12:32:49.750,RF 85,
2026-05-02/R5/IMG_0033.CR3,Canon R5,2026-05-02 12:33:11.000,RF 24-70,
2026-05-02/R5/IMG_0033.JPG,Canon R5,2026-05-02 12:33:11.000,RF 24-70,
2026-05-02/R5/IMG_9981.CR3,Canon R5,2026-05-02 11:00:00.000,RF 24-70,
2026-05-02/R5/IMG_9981.JPG,Canon R5,2026-05-02 11:00:00.000,RF 24-70,
2026-05-02/R5/IMG_9981.xmp,,,,1
2026-05-02/R5/IMG_9982.CR3,Canon R5,2026-05-02 11:00:20.000,RF 85,
2026-05-02/R5/IMG_9982.JPG,Canon R5,2026-05-02 11:00:20.000,RF 85,
2026-05-02/R5/IMG_9983.CR3,Canon R5,2026-05-02 11:01:05.125,RF 24-70,
2026-05-02/R5/IMG_9983.JPG,Canon R5,2026-05-02 11:01:05.125,RF 24-70,
2026-05-02/R5/IMG_9983.xmp,,,,2
2026-05-02/R5/IMG_9984.CR3,Canon R5,2026-05-02 11:01:05.250,RF 24-70,
2026-05-02/R5/IMG_9984.JPG,Canon R5,2026-05-02 11:01:05.250,RF 24-70,
2026-05-02/R5/IMG_9985.CR3,Canon R5,2026-05-02 11:01:05.375,RF 24-70,
2026-05-02/R5/IMG_9985.JPG,Canon R5,2026-05-02 11:01:05.375,RF 24-70,
2026-05-02/R5/IMG_9985.xmp,,,,3
2026-05-02/R5/IMG_9986.CR3,Canon R5,2026-05-02 11:01:06.500,RF 24-70,
2026-05-02/R5/IMG_9986.JPG,Canon R5,2026-05-02 11:01:06.500,RF 24-70,
2026-05-02/R5/IMG_9986.xmp,,,,4
2026-05-02/R5/IMG_9987.CR3,Canon R5,2026-05-02 11:01:06.625,RF 24-70,
2026-05-02/R5/IMG_9987.JPG,Canon R5,2026-05-02 11:01:06.625,RF 24-70,
2026-05-02/R5/IMG_9988.CR3,Canon R5,2026-05-02 11:01:06.750,RF 24-70,
2026-05-02/R5/IMG_9988.JPG,Canon R5,2026-05-02 11:01:06.750,RF 24-70,
2026-05-02/R5/IMG_9989.CR3,Canon R5,2026-05-02 11:01:06.875,RF 24-70,
2026-05-02/R5/IMG_9989.JPG,Canon R5,2026-05-02 11:01:06.875,RF 24-70,
2026-05-02/R5/IMG_9990.CR3,Canon R5,2026-05-02 11:01:07.000,RF 24-70,
2026-05-02/R5/IMG_9990.JPG,Canon R5,2026-05-02 11:01:07.000,RF 24-70,
2026-05-02/R5/IMG_9991.CR3,Canon R5,2026-05-02 11:01:07.125,RF 24-70,
2026-05-02/R5/IMG_9991.JPG,Canon R5,2026-05-02 11:01:07.125,RF 24-70,
2026-05-02/R5/IMG_9992.CR3,Canon R5,2026-05-02 11:01:07.250,RF 24-70,
2026-05-02/R5/IMG_9992.JPG,Canon R5,2026-05-02 11:01:07.250,RF 24-70,
2026-05-02/R5/IMG_9993.CR3,Canon R5,2026-05-02 11:02:37.375,RF 85,
2026-05-02/R5/IMG_9993.JPG,Canon R5,2026-05-02 11:02:37.375,RF 85,
2026-05-02/R5/IMG_9994.CR3,Canon R5,2026-05-02 11:04:59.000,RF 24-70,
2026-05-02/R5/IMG_9994.JPG,Canon R5,2026-05-02 11:04:59.000,RF 24-70,
2026-05-02/R5/IMG_9994.xmp,,,,5
2026-05-02/R5/IMG_9995.CR3,Canon R5,2026-05-02 11:06:29.125,RF 24-70,
2026-05-02/R5/IMG_9995.JPG,Canon R5,2026-05-02 11:06:29.125,RF 24-70,
2026-05-02/R5/IMG_9995.xmp,,,,4
2026-05-02/R5/IMG_9996.CR3,Canon R5,2026-05-02 11:06:29.250,RF 24-70,
2026-05-02/R5/IMG_9996.JPG,Canon R5,2026-05-02 11:06:29.250,RF 24-70,
2026-05-02/R5/IMG_9997.CR3,Canon R5,2026-05-02 11:06:29.375,RF 24-70,
2026-05-02/R5/IMG_9997.JPG,Canon R5,2026-05-02 11:06:29.375,RF 24-70,
2026-05-02/R5/IMG_9997.xmp,,,,3
2026-05-02/R5/IMG_9998.CR3,Canon R5,2026-05-02 11:06:30.500,RF 24-70,
2026-05-02/R5/IMG_9998.JPG,Canon R5,2026-05-02 11:06:30.500,RF 24-70,
2026-05-02/R5/IMG_9999.CR3,Canon R5,2026-05-02 11:42:32.625,RF 85,
2026-05-02/R5/IMG_9999.JPG,Canon R5,2026-05-02 11:42:32.625,RF 85,
2026-05-02/R6/IMG_0001.CR3,Canon R6,2026-05-02 12:02:05.000,RF 70-200,
2026-05-02/R6/IMG_0001.xmp,,,,5
2026-05-02/R6/IMG_0002.CR3,Canon R6,2026-05-02 12:02:15.000,RF 70-200,
2026-05-02/R6/IMG_0003.CR3,Canon R6,2026-05-02 12:05:27.503,RF 70-200,
2026-05-02/R6/IMG_0004.CR3,Canon R6,2026-05-02 12:05:27.628,RF 70-200,
2026-05-02/R6/IMG_0005.CR3,Canon R6,2026-05-02 12:05:27.753,RF 70-200,
2026-05-02/R6/IMG_0006.CR3,Canon R6,2026-05-02 12:05:33.878,RF 70-200,
2026-05-02/R6/IMG_0007.CR3,Canon R6,2026-05-02 12:46:54.296,RF 70-200,
2026-05-02/R6/IMG_0008.CR3,Canon R6,2026-05-02 12:46:54.421,RF 70-200,
2026-05-02/R6/IMG_0009.CR3,Canon R6,2026-05-02 12:46:54.546,RF 70-200,
2026-05-02/R6/IMG_0010.CR3,Canon R6,2026-05-02 12:50:54.050,RF 85,
2026-05-02/R6/IMG_0010.xmp,,,,3
2026-05-02/R6/IMG_0011.CR3,Canon R6,2026-05-02 13:13:52.199,RF 85,
2026-05-02/R6/IMG_0012.CR3,Canon R6,2026-05-02 13:15:38.076,RF 70-200,
2026-05-02/R6/IMG_0013.CR3,Canon R6,2026-05-02 13:35:22.222,RF 85,
2026-05-02/R6/IMG_0014.CR3,Canon R6,2026-05-02 13:35:22.347,RF 85,
2026-05-02/R6/IMG_0014.xmp,,,,3
2026-05-02/R6/IMG_0015.CR3,Canon R6,2026-05-02 13:35:22.472,RF 85,
2026-05-02/R6/IMG_0016.CR3,Canon R6,2026-05-02 13:35:22.597,RF 85,
2026-05-02/R6/IMG_0016.xmp,,,,5
2026-05-02/R6/IMG_0017.CR3,Canon R6,2026-05-02 13:35:22.722,RF 85,
2026-05-02/R6/IMG_0017.xmp,,,,1
2026-05-02/R6/IMG_0018.CR3,Canon R6,2026-05-02 13:35:22.847,RF 85,
2026-05-02/R6/IMG_0019.CR3,Canon R6,2026-05-02 13:35:22.972,RF 85,
2026-05-02/X-T5/DSCF0411.RAF,Fuji X-T5,2025-05-01 11:00:09.999,XF 23,
2026-05-02/X-T5/DSCF0412.RAF,Fuji X-T5,2025-05-01 11:44:02.725,XF 23,
2026-05-02/X-T5/DSCF0413.RAF,Fuji X-T5,2025-05-01 12:13:31.084,XF 23,
2026-05-02/X-T5/DSCF0414.RAF,Fuji X-T5,2025-05-01 12:13:31.209,XF 23,
2026-05-02/X-T5/DSCF0415.RAF,Fuji X-T5,2025-05-01 12:13:31.334,XF 23,
2026-05-02/X-T5/DSCF0416.RAF,Fuji X-T5,2025-05-01 12:13:31.459,XF 23,
2026-05-02/X-T5/DSCF0417.RAF,Fuji X-T5,2025-05-01 12:13:31.584,XF 23,
2026-05-02/X-T5/DSCF0418.RAF,Fuji X-T5,2025-05-01 12:13:31.709,XF 23,
2026-05-02/X-T5/DSCF0418.xmp,,,,3
2026-05-02/X-T5/DSCF0419.RAF,Fuji X-T5,2025-05-01 12:13:31.834,XF 23,
2026-05-02/X-T5/DSCF0419.xmp,,,,2
2026-05-02/X-T5/DSCF0420.RAF,Fuji X-T5,2025-05-01 12:30:58.949,XF 23,
2026-05-02/X-T5/DSCF0420.xmp,,,,4
2026-05-02/X-T5/DSCF0421.RAF,Fuji X-T5,2025-05-01 12:30:59.074,XF 23,
2026-05-02/X-T5/DSCF0421.xmp,,,,5
2026-05-02/X-T5/DSCF0422.RAF,Fuji X-T5,2025-05-01 12:30:59.199,XF 23,
2026-05-02/X-T5/DSCF0422.xmp,,,,4
2026-05-02/X-T5/DSCF0423.RAF,Fuji X-T5,2025-05-01 12:33:09.823,XF 23,
2026-05-05/R5/IMG_0034.CR3,Canon R5,2026-05-05 11:00:00.000,RF 85,
2026-05-05/R5/IMG_0034.JPG,Canon R5,2026-05-05 11:00:00.000,RF 85,
2026-05-05/R5/IMG_0035.CR3,Canon R5,2026-05-05 11:00:06.125,RF 85,
2026-05-05/R5/IMG_0035.JPG,Canon R5,2026-05-05 11:00:06.125,RF 85,
2026-05-05/R5/IMG_0036.CR3,Canon R5,2026-05-05 11:01:36.250,RF 85,
2026-05-05/R5/IMG_0036.JPG,Canon R5,2026-05-05 11:01:36.250,RF 85,
2026-05-05/R5/IMG_0036.xmp,,,,-1
2026-05-05/R5/IMG_0037.CR3,Canon R5,2026-05-05 11:01:56.375,RF 24-70,
2026-05-05/R5/IMG_0037.JPG,Canon R5,2026-05-05 11:01:56.375,RF 24-70,
2026-05-05/R5/IMG_0038.CR3,Canon R5,2026-05-05 11:01:57.500,RF 24-70,
2026-05-05/R5/IMG_0038.JPG,Canon R5,2026-05-05 11:01:57.500,RF 24-70,
2026-05-05/R5/IMG_0039.CR3,Canon R5,2026-05-05 11:01:57.625,RF 24-70,
2026-05-05/R5/IMG_0039.JPG,Canon R5,2026-05-05 11:01:57.625,RF 24-70,
2026-05-05/R5/IMG_0039.xmp,,,,2
2026-05-05/R5/IMG_0040.CR3,Canon R5,2026-05-05 11:01:57.750,RF 24-70,
2026-05-05/R5/IMG_0040.JPG,Canon R5,2026-05-05 11:01:57.750,RF 24-70,
2026-05-05/R5/IMG_0041.CR3,Canon R5,2026-05-05 11:01:57.875,RF 24-70,
2026-05-05/R5/IMG_0041.JPG,Canon R5,2026-05-05 11:01:57.875,RF 24-70,
2026-05-05/R5/IMG_0041.xmp,,,,1
2026-05-05/R5/IMG_0042.CR3,Canon R5,2026-05-05 11:01:58.000,RF 24-70,
2026-05-05/R5/IMG_0042.JPG,Canon R5,2026-05-05 11:01:58.000,RF 24-70,
2026-05-05/R5/IMG_0043.CR3,Canon R5,2026-05-05 11:01:58.125,RF 24-70,
2026-05-05/R5/IMG_0043.JPG,Canon R5,2026-05-05 11:01:58.125,RF 24-70,
2026-05-05/R5/IMG_0044.CR3,Canon R5,2026-05-05 11:01:58.250,RF 24-70,
2026-05-05/R5/IMG_0044.JPG,Canon R5,2026-05-05 11:01:58.250,RF 24-70,
2026-05-05/R5/IMG_0045.CR3,Canon R5,2026-05-05 11:33:33.500,RF 24-70,
2026-05-05/R5/IMG_0045.JPG,Canon R5,2026-05-05 11:33:33.500,RF 24-70,
2026-05-05/R5/IMG_0046.CR3,Canon R5,2026-05-05 11:34:35.750,RF 85,
2026-05-05/R5/IMG_0046.JPG,Canon R5,2026-05-05 11:34:35.750,RF 85,
2026-05-05/R5/IMG_0047.CR3,Canon R5,2026-05-05 12:01:13.000,RF 24-70,
2026-05-05/R5/IMG_0047.JPG,Canon R5,2026-05-05 12:01:13.000,RF 24-70,
2026-05-05/R5/IMG_0048.CR3,Canon R5,2026-05-05 12:01:14.125,RF 24-70,
2026-05-05/R5/IMG_0048.JPG,Canon R5,2026-05-05 12:01:14.125,RF 24-70,
2026-05-05/R5/IMG_0048.xmp,,,,3
2026-05-05/R5/IMG_0049.CR3,Canon R5,2026-05-05 12:01:59.250,RF 24-70,
2026-05-05/R5/IMG_0049.JPG,Canon R5,2026-05-05 12:01:59.250,RF 24-70,
2026-05-05/R5/IMG_0050.CR3,Canon R5,2026-05-05 12:17:34.375,RF 24-70,
2026-05-05/R5/IMG_0050.JPG,Canon R5,2026-05-05 12:17:34.375,RF 24-70,
2026-05-05/R5/IMG_0051.CR3,Canon R5,2026-05-05 12:19:24.625,RF 24-70,
2026-05-05/R5/IMG_0051.JPG,Canon R5,2026-05-05 12:19:24.625,RF 24-70,
2026-05-05/R5/IMG_0052.CR3,Canon R5,2026-05-05 12:19:30.750,RF 24-70,
2026-05-05/R5/IMG_0052.JPG,Canon R5,2026-05-05 12:19:30.750,RF 24-70,
2026-05-05/R5/IMG_0053.CR3,Canon R5,2026-05-05 12:20:15.875,RF 85,
2026-05-05/R5/IMG_0053.JPG,Canon R5,2026-05-05 12:20:15.875,RF 85,
2026-05-05/R5/IMG_0054.CR3,Canon R5,2026-05-05 12:20:16.000,RF 85,
2026-05-05/R5/IMG_0054.JPG,Canon R5,2026-05-05 12:20:16.000,RF 85,
2026-05-05/R5/IMG_0055.CR3,Canon R5,2026-05-05 12:20:16.125,RF 85,
2026-05-05/R5/IMG_0055.JPG,Canon R5,2026-05-05 12:20:16.125,RF 85,
2026-05-05/R5/IMG_0055.xmp,,,,3
2026-05-05/R5/IMG_0056.CR3,Canon R5,2026-05-05 12:20:16.250,RF 85,
2026-05-05/R5/IMG_0056.JPG,Canon R5,2026-05-05 12:20:16.250,RF 85,
2026-05-05/R5/IMG_0056.xmp,,,,5
2026-05-05/R5/IMG_0057.CR3,Canon R5,2026-05-05 12:20:16.375,RF 85,
2026-05-05/R5/IMG_0057.JPG,Canon R5,2026-05-05 12:20:16.375,RF 85,
2026-05-05/R5/IMG_0057.xmp,,,,4
2026-05-05/R5/IMG_0058.CR3,Canon R5,2026-05-05 12:20:16.500,RF 85,
2026-05-05/R5/IMG_0058.JPG,Canon R5,2026-05-05 12:20:16.500,RF 85,
2026-05-05/R5/IMG_0059.CR3,Canon R5,2026-05-05 12:20:16.625,RF 85,
2026-05-05/R5/IMG_0059.JPG,Canon R5,2026-05-05 12:20:16.625,RF 85,
2026-05-05/R5/IMG_0059.xmp,,,,3
2026-05-05/R5/IMG_0060.CR3,Canon R5,2026-05-05 12:41:12.750,RF 24-70,
2026-05-05/R5/IMG_0060.JPG,Canon R5,2026-05-05 12:41:12.750,RF 24-70,
2026-05-05/R6/IMG_0020.CR3,Canon R6,2026-05-05 12:36:04.285,RF 85,
2026-05-05/R6/IMG_0020.xmp,,,,5
2026-05-05/R6/IMG_0021.CR3,Canon R6,2026-05-05 12:36:24.410,RF 70-200,
2026-05-05/R6/IMG_0021.xmp,,,,2
2026-05-05/R6/IMG_0022.CR3,Canon R6,2026-05-05 12:36:24.535,RF 70-200,
2026-05-05/R6/IMG_0022.xmp,,,,1
2026-05-05/R6/IMG_0023.CR3,Canon R6,2026-05-05 12:36:24.660,RF 70-200,
2026-05-05/R6/IMG_0024.CR3,Canon R6,2026-05-05 12:36:24.785,RF 70-200,
2026-05-05/R6/IMG_0024.xmp,,,,5
2026-05-05/R6/IMG_0025.CR3,Canon R6,2026-05-05 12:36:24.910,RF 70-200,
2026-05-05/R6/IMG_0025.xmp,,,,3
2026-05-05/R6/IMG_0026.CR3,Canon R6,2026-05-05 12:36:25.035,RF 70-200,
2026-05-05/R6/IMG_0027.CR3,Canon R6,2026-05-05 12:36:25.160,RF 70-200,
2026-05-05/R6/IMG_0028.CR3,Canon R6,2026-05-05 12:38:15.412,RF 70-200,
2026-05-05/R6/IMG_0028.xmp,,,,1
2026-05-05/R6/IMG_0029.CR3,Canon R6,2026-05-05 13:21:14.082,RF 70-200,
2026-05-05/R6/IMG_0029.xmp,,,,-1
2026-05-05/R6/IMG_0030.CR3,Canon R6,2026-05-05 13:43:22.355,RF 70-200,
2026-05-05/R6/IMG_0030.xmp,,,,3
2026-05-05/R6/IMG_0031.CR3,Canon R6,2026-05-05 13:43:32.355,RF 70-200,
2026-05-05/R6/IMG_0777.xmp,,,,2
2026-05-05/X-T5/DSCF0424.RAF,Fuji X-T5,2025-05-04 11:33:29.956,XF 23,
2026-05-05/X-T5/DSCF0424.xmp,,,,3
2026-05-05/X-T5/DSCF0425.RAF,Fuji X-T5,2025-05-04 11:33:51.206,XF 23,
2026-05-05/X-T5/DSCF0426.RAF,Fuji X-T5,2025-05-04 12:41:20.293,XF 23,
phone/IMG_0003.HEIC,iPhone,2026-05-02 11:04:05,,
phone/IMG_0003.MOV,iPhone,2026-05-02 11:04:05,,
phone/IMG_0004.HEIC,iPhone,2026-05-02 11:04:41,,
phone/IMG_0004.MOV,iPhone,2026-05-02 11:04:41,,
phone/IMG_0005.HEIC,iPhone,2026-05-02 12:03:10,,
phone/IMG_0005.MOV,iPhone,2026-05-02 12:03:10,,
