surgeon,room,weekday,weeks,start,end,from,until
Dr Amin,Excimer,Mon,all,08:00,12:00,,
Dr Bell,Excimer,Mon,all,13:00,16:00,,
Dr Cho,YAG,Thu,alternate,08:00,10:00,2026-10-01,
Dr Bell,YAG,Thu,last,10:00,11:00,,
