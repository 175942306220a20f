room,date,start,end
Excimer,2026-10-05,12:00,13:00
Excimer,2026-11-02,12:30,13:30
Excimer,2026-12-07,12:00,13:00
