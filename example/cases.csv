room,date,entry,exit,surgeon
YAG,2026-10-01,08:35,08:51,Dr Cho
YAG,2026-10-01,08:58,09:15,Dr Cho
YAG,2026-10-01,09:28,09:43,Dr Cho
Excimer,2026-10-05,08:01,08:26,
Excimer,2026-10-05,08:38,09:11,
Excimer,2026-10-05,09:21,09:46,
Excimer,2026-10-05,09:55,10:28,
Excimer,2026-10-05,13:05,13:37,
Excimer,2026-10-05,13:45,14:14,
Excimer,2026-10-05,14:24,14:55,
Excimer,2026-10-05,15:01,15:39,
Excimer,2026-10-12,08:04,08:32,
Excimer,2026-10-12,08:40,09:09,
Excimer,2026-10-12,09:19,09:54,
Excimer,2026-10-12,10:05,10:31,
Excimer,2026-10-12,13:06,13:42,
Excimer,2026-10-12,13:51,14:21,
Excimer,2026-10-12,14:30,15:05,
Excimer,2026-10-12,15:15,15:44,
YAG,2026-10-15,08:36,08:50,Dr Cho
YAG,2026-10-15,09:00,09:18,Dr Cho
YAG,2026-10-15,09:28,09:46,Dr Cho
Excimer,2026-10-19,08:06,08:37,
Excimer,2026-10-19,08:47,09:18,
Excimer,2026-10-19,09:31,09:58,
Excimer,2026-10-19,10:07,10:36,
Excimer,2026-10-19,13:00,13:29,
Excimer,2026-10-19,13:35,14:10,
Excimer,2026-10-19,14:20,14:56,
Excimer,2026-10-19,15:10,15:48,
Excimer,2026-10-26,08:05,08:32,
Excimer,2026-10-26,08:41,09:07,
Excimer,2026-10-26,09:19,09:47,
Excimer,2026-10-26,10:00,10:29,
YAG,2026-10-29,08:37,08:54,Dr Cho
YAG,2026-10-29,09:05,09:23,Dr Cho
YAG,2026-10-29,09:32,09:48,Dr Cho
YAG,2026-10-29,10:03,10:17,Dr Bell
YAG,2026-10-29,10:26,10:42,Dr Bell
YAG,2026-10-29,10:51,11:05,Dr Bell
Excimer,2026-11-02,08:02,08:31,
Excimer,2026-11-02,08:44,09:09,
Excimer,2026-11-02,09:15,09:45,
Excimer,2026-11-02,09:52,10:21,
Excimer,2026-11-02,13:30,14:03,
Excimer,2026-11-02,14:13,14:46,
Excimer,2026-11-02,14:54,15:32,
Excimer,2026-11-02,15:44,16:21,
Excimer,2026-11-09,08:04,08:38,
Excimer,2026-11-09,08:47,09:19,
Excimer,2026-11-09,09:29,09:56,
Excimer,2026-11-09,10:06,10:37,
Excimer,2026-11-09,13:05,13:42,
Excimer,2026-11-09,13:48,14:21,
Excimer,2026-11-09,14:27,15:02,
Excimer,2026-11-09,15:10,15:43,
YAG,2026-11-12,08:36,08:54,Dr Cho
YAG,2026-11-12,09:01,09:18,Dr Cho
YAG,2026-11-12,09:27,09:44,Dr Cho
Excimer,2026-11-16,08:01,08:26,
Excimer,2026-11-16,08:32,08:57,
Excimer,2026-11-16,09:05,09:39,
Excimer,2026-11-16,13:00,13:36,
Excimer,2026-11-16,13:49,14:26,
Excimer,2026-11-16,14:35,15:08,
Excimer,2026-11-16,15:14,15:43,
Excimer,2026-11-23,08:04,08:35,
Excimer,2026-11-23,08:44,09:16,
Excimer,2026-11-23,09:25,09:53,
Excimer,2026-11-23,10:06,10:37,
Excimer,2026-11-23,13:00,13:31,
Excimer,2026-11-23,13:43,14:18,
Excimer,2026-11-23,14:27,15:05,
Excimer,2026-11-23,15:17,15:48,
YAG,2026-11-26,08:35,08:49,Dr Cho
YAG,2026-11-26,08:55,09:11,Dr Cho
YAG,2026-11-26,09:21,09:36,Dr Cho
YAG,2026-11-26,10:03,10:18,Dr Bell
YAG,2026-11-26,10:27,10:44,Dr Bell
YAG,2026-11-26,10:54,11:09,Dr Bell
Excimer,2026-11-30,08:00,08:30,
Excimer,2026-11-30,08:37,09:11,
Excimer,2026-11-30,09:23,09:58,
Excimer,2026-11-30,10:04,10:36,
Excimer,2026-11-30,13:01,13:35,
Excimer,2026-11-30,13:44,14:21,
Excimer,2026-11-30,14:29,15:02,
Excimer,2026-11-30,15:12,15:50,
Excimer,2026-12-07,08:05,08:36,
Excimer,2026-12-07,08:50,09:18,
Excimer,2026-12-07,09:28,09:58,
Excimer,2026-12-07,10:10,10:42,
Excimer,2026-12-07,10:49,11:18,
Excimer,2026-12-07,11:27,11:52,
Excimer,2026-12-07,13:02,13:34,
Excimer,2026-12-07,13:40,14:10,
Excimer,2026-12-07,14:23,15:00,
Excimer,2026-12-07,15:13,15:47,
YAG,2026-12-10,08:35,08:49,Dr Cho
YAG,2026-12-10,08:58,09:13,Dr Cho
YAG,2026-12-10,09:19,09:37,Dr Cho
Excimer,2026-12-14,08:01,08:32,
Excimer,2026-12-14,08:44,09:12,
Excimer,2026-12-14,09:26,09:51,
Excimer,2026-12-14,10:00,10:27,
Excimer,2026-12-14,13:08,13:43,
Excimer,2026-12-14,13:57,14:32,
Excimer,2026-12-21,08:01,08:26,
Excimer,2026-12-21,08:33,09:05,
Excimer,2026-12-21,09:19,09:48,
Excimer,2026-12-21,09:56,10:21,
Excimer,2026-12-21,13:01,13:37,
Excimer,2026-12-21,13:43,14:15,
Excimer,2026-12-21,14:26,14:55,
Excimer,2026-12-21,15:02,15:38,
YAG,2026-12-31,10:03,10:20,Dr Bell
YAG,2026-12-31,10:29,10:45,Dr Bell
