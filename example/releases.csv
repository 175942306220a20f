surgeon,room,date,start,end,notified
Dr Bell,Excimer,2026-10-26,,,2026-09-28
Dr Amin,Excimer,2026-11-16,10:00,12:00,2026-11-02
Dr Bell,Excimer,2026-12-14,15:00,16:00,2026-12-11
