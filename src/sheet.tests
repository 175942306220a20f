// Returns the line that each row was on, which its first cell says.
fn numbers_read(lines: [Text]) -> List<Text> {
  read_rows("a.csv", lines.join("\n"), ["line"], row => "{row.name("line")}")
}

table Note | text: Str           | is_valid: Bool {
  empty    | ""                  | true
  plain    | "late start"        | true
  comma    | `"late, again"`     | true
  doubled  | `"pad 2"", left"`   | true
  padded   | "\t \"late\" "      | true
  opening  | `"late start`       | false
  spaced   | ` "late start`      | false
  closing  | `pad 2"`            | false
  ditto    | `"`                 | false
  unclosed | `"pad 2""`          | false
  old_mac  | "\"late\r9,pad 2\"" | false
}

// A note that's none stands for an empty line.
test "each line that isn't blank is one record, or the first that isn't is refused" (
  notes: List<Note?>,
) {
  var lines: List<Text> = ["line,note"], expected = List<Text>()
  for note in notes {
    number = lines.size + 1
    lines.push(note.map(typed => "{number},{typed.text}") else "")
    if note is not none { expected.push("{number}") }
  }

  if notes.find_where(note => note?.is_valid == false) is some(at) {
    _ = numbers_read(lines) catch refusal {
      expect refusal.line == at + 2
      return
    }

    panic("a bad line wasn't refused")
  }

  expect numbers_read(lines) == expected
}

test "a line may be of any length" {
  expect numbers_read(["line,note", "2,\"{"a".repeat(2_000_000)}\"", "3,"]) == ["2", "3"]
}
