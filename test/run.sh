#!/bin/sh
# Tries the built program, $PROGRAM, on real files. It runs in an empty folder.
set -eu

mkdir clinic
printf 'room,weekday,weeks,start,end,from,until\nYAG,Mon,,08:00,17:00,,\n' > clinic/rooms.csv
printf 'surgeon,room,weekday,weeks,start,end,from,until\nAmin,YAG,Mon,,08:00,12:00,,\n' > clinic/blocks.csv
printf 'date\n' > clinic/holidays.csv
printf 'room,date,entry,exit\nYAG,2026-03-02,08:00,11:00\n' > clinic/cases.csv
printf 'room,date,start,end\n' > clinic/calibrations.csv
printf 'surgeon,room,date,start,end,notified\n' > clinic/releases.csv

"$PROGRAM" clinic --through 2026-03-02 --required 1 > out
grep -q '^Amin  *75.0%  *75.0%$' out
grep -qF 'shorten to 08:00-11:00 (empty in 1 of 1)' out

if [ -c /dev/full ]; then
  code=0
  "$PROGRAM" clinic --through 2026-03-02 > /dev/full 2> err || code=$?
  test "$code" = 3
  grep -qF 'the output is incomplete' err
fi

rm clinic/releases.csv
code=0
"$PROGRAM" clinic --through 2026-03-02 2> err || code=$?
test "$code" = 2
grep -qF 'releases.csv": no such file or folder' err
