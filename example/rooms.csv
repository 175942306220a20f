room,weekday,weeks,start,end,from,until
Excimer,Mon,all,08:00,16:00,,
YAG,Thu,all,08:00,12:00,,
