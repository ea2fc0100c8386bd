Long,start,31,32,33,34,35,36,100,finish
Aino Virtanen,18:00,2:58,8:01,14:52,20:47,24:05,28:31,30:29,30:58
Eero Korhonen,18:02,2:31,6:48,8:56,14:43,18:06,22:27,24:08,24:33
Helmi Mäkinen,18:04,3:44,10:02,13:10,20:49,24:55,30:37,33:05,33:41
Onni Nieminen,18:06,3:05,10:41,13:14,19:20,22:44,29:58,32:01,32:31
Veikko Hämäläinen,18:08,3:16,8:48,-,18:12,21:50,26:47,28:55,29:26
Sanni Laine,18:10,2:47,7:33,9:52,15:31,18:36,22:50,24:42,25:09
Ilmari Heikkinen,18:12,3:31,9:20,12:19,27:44,31:39,-,-,-

Short,start,31,32,41,35,36,100,finish
Lumi Koskinen,18:21,4:20,11:38,17:02,21:15,27:44,30:36,31:18
Väinö Järvinen,18:23,6:55,13:49,18:51,22:58,29:02,31:45,32:25
Kerttu Lehtonen,18:25,4:49,12:55,19:03,23:40,34:12,37:24,38:11
