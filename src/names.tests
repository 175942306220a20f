// Which spellings are one name, and which cells name nobody.
import server/scenarios
import ./records { read_clinic }
import ./test_support/command { expect_output }
import ./test_support/csv_files { files_with, headers, room_x }
import ./test_support/mistyping { attached_marks, marks }

// Returns the surgeon of a case that has this cell, in a clinic where Amin holds a block.
fn surgeon_read(cell: Str) -> Text? {
  files = files_with(
    rooms: room_x,
    blocks: "Amin,X,Mon,,08:00,12:00,,",
    cases: "X,2026-10-05,08:00,09:00,{cell}",
  )
  read_clinic(files).visits[0].surgeon
}

test "a zero-width space doesn't make a new surgeon" {
  expect surgeon_read("\u{200b}Amin") == "Amin"
  expect surgeon_read("\u{200b}") is none
}

test "a surgeon's cell that holds only what can't be seen names nobody" {
  mark = each(marks.char_list())
  expect surgeon_read("{mark} {mark}") is none
}

test "a mark that belongs to a name's last letter stays in its spelling, but splits no surgeon" {
  mark = each(attached_marks.char_list())
  expect surgeon_read("Diaz{mark}\u{200b} ") == "Diaz{mark}"
  expect surgeon_read("Amin{mark}") == "Amin"
}

test "in every alphabet, a letter matches its capital and its small form" {
  for code in 0..0x2_0000 {
    letter = "{Char.of(u32(code)) else continue}"
    for other in [unicode.upper(letter), unicode.lower(letter)] {
      if other != letter { expect key_of(other) == key_of(letter) }
    }
  }
}

test "the four forms of i are one letter under any accent, and every other accent counts" {
  for code in 0x300..0x370 {
    accent = "{Char.of(u32(code)) else panic("it's a combining accent")}"
    if marks.contains(accent) { continue }
    for form in "iIıİ".chars {
      expect key_of("{form}{accent}") == key_of("i{accent}")
      expect (key_of("{form}{accent}") == key_of("i")) == (accent == "\u{307}")
    }

    expect key_of("iz{accent}") != key_of("iz")
  }
}

test "spaces and marks that can't be seen split no surgeon and no room" with scenarios {
  var files = headers
  files.rooms += "Room 1,Mon,,08:00,18:00,,"
  files.blocks += "Dr Cho,Room 1,Mon,,08:00,12:00,,"
  files.cases += """
    Room\u{a0}1,2026-12-07,08:00,13:00,Dr\u{a0}Cho
    Room 1,2026-12-14,08:00,13:00,Dr \u{200e}Cho
    Room 1,2026-12-28,08:00,13:00,Dr  Cho
    Room 1,2026-12-28,15:00,15:20,Amin
    """
  files.calibrations += "Room \u{200b} 1,2026-12-14,17:00,17:30"
  files.releases += "Dr C\u{ad}ho,Room\t1,2026-12-21,,,2026-11-02"
  expected = """
    Laser room block use, 2026-12-07 to 2026-12-28

    Scores
    Surgeon  2026-12  Overall
    Amin           -        -
    Dr Cho    100.0%   100.0%

    Surgeons' minutes
    Surgeon  Allocated  Used  Turnover  Unused  Released  Calibration  Spillover
    Amin             0     0         0       0         0            0         20
    Dr Cho         960   720         0       0       240            0        180

    Rooms' minutes (calibration is part of idle)
    Room     Open  In block  Spillover  Turnover   Idle  (Calibration)  After hours
    Room 1  2,400       720        200         0  1,480             30            0

    Recommendations
    Surgeon  Room    Block            Advice
    Dr Cho   Room 1  Mon 08:00-12:00  keep

    Plan for the next 52 weeks
    Surgeon  Room    Block            Needs        Planned      Stopped by
    Dr Cho   Room 1  Mon 08:00-12:00  08:00-13:00  08:00-13:00
    Minutes freed: 0. Minutes added: 3,120.
    """
  expect_output(files, "--months 1 --required 2 --lookback 3 --plan", expected)
}

test "Turkish capitals split no surgeon" with scenarios {
  var files = files_with(rooms: room_x)
  files.blocks += """
    Dr Yılmaz,X,Mon,,08:00,12:00,,
    Dr A Çelik,X,Mon,,14:00,16:00,,
    """
  files.cases += """
    X,2026-12-07,08:00,13:00,DR YILMAZ
    X,2026-12-14,08:00,13:00,DR YILMAZ
    X,2026-12-21,08:00,13:00,Dr Yilmaz
    X,2026-12-28,08:00,13:00,Dr Yilmaz
    X,2026-12-07,14:00,16:00,DR A ÇELİK
    X,2026-12-14,14:00,16:00,DR A ÇELİK
    X,2026-12-21,14:00,16:00,DR A ÇELIK
    X,2026-12-28,14:00,16:00,DR A ÇELIK
    """
  expected = """
    Laser room block use, 2026-12-07 to 2026-12-28

    Scores
    Surgeon     2026-12  Overall
    Dr A Çelik   100.0%   100.0%
    Dr Yılmaz    100.0%   100.0%

    Surgeons' minutes
    Surgeon     Allocated  Used  Turnover  Unused  Released  Calibration  Spillover
    Dr A Çelik        480   480         0       0         0            0          0
    Dr Yılmaz         960   960         0       0         0            0        240

    Rooms' minutes (calibration is part of idle)
    Room   Open  In block  Spillover  Turnover  Idle  (Calibration)  After hours
    X     2,400     1,440        240         0   720              0            0

    Recommendations
    Surgeon     Room  Block            Advice
    Dr A Çelik  X     Mon 14:00-16:00  keep
    Dr Yılmaz   X     Mon 08:00-12:00  keep

    Plan for the next 52 weeks
    Surgeon     Room  Block            Needs        Planned      Stopped by
    Dr A Çelik  X     Mon 14:00-16:00  14:00-16:00  14:00-16:00
    Dr Yılmaz   X     Mon 08:00-12:00  08:00-13:00  08:00-13:00
    Minutes freed: 0. Minutes added: 3,120.
    """
  expect_output(files, "--months 1 --required 2 --lookback 3 --plan", expected)
}

test "another accent or a missing space makes a guest, who has their first spelling"
    with scenarios {
  var files = files_with(rooms: room_x)
  files.blocks += "Dr José,X,Mon,,08:00,12:00,,"
  files.cases += """
    X,2026-11-30,14:00,14:10,ILGIN\u{a0}AK
    X,2026-12-07,08:00,11:00,Dr José
    X,2026-12-07,11:00,11:30,Dr Jose
    X,2026-12-07,11:30,11:45,DrJosé
    X,2026-12-07,14:00,14:20,Ilgın Ak
    X,2026-12-14,14:00,14:40,ilgin  ak
    """
  expected = """
    Laser room block use, 2026-12-07 to 2026-12-14

    Scores
    Surgeon   2026-12  Overall
    Dr Jose         -        -
    Dr José     37.5%    37.5%
    DrJosé          -        -
    Ilgın Ak        -        -

    Surgeons' minutes
    Surgeon   Allocated  Used  Turnover  Unused  Released  Calibration  Spillover
    Dr Jose           0     0         0       0         0            0         30
    Dr José         480   180         0     300         0            0          0
    DrJosé            0     0         0       0         0            0         15
    Ilgın Ak          0     0         0       0         0            0         60

    Rooms' minutes (calibration is part of idle)
    Room   Open  In block  Spillover  Turnover  Idle  (Calibration)  After hours
    X     1,200       180        105         0   915              0            0

    Recommendations
    Surgeon  Room  Block            Advice
    Dr José  X     Mon 08:00-12:00  too few sessions to judge (2)
    """
  expect_output(files, "--months 1", expected)
}
