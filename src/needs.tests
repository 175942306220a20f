import ./test_support/helpers { during }

// Two sessions have to agree, in steps of 15 minutes. A blank reach is a session with no list.
fn needs(block: Str, kept: Str, reaches: [Str]) -> Text {
  lists: List<Span?> = reaches.map(reach => if reach.is_empty() { none } else { during(reach) })
  "{needed_hours(during(block), during(kept), lists, TrimRule { required: 2 })}"
}

test "advice leaves all of a block's hours, some or none" {
  (block, shorter) = (during("08:00-12:00"), during("09:00-12:00"))
  expect kept_hours(block, each(Advice.keep, Advice.too_few_sessions)) == block
  expect kept_hours(block, :shorten(shorter, 6)) == shorter
  expect kept_hours(block, :drop(6)) is none
}

test "a step is needed if enough lists reach one minute into it" {
  block = "08:00-12:00"
  expect needs(block, block, ["07:45-12:30", "", "06:00-14:00"]) == "07:45-12:30"
  expect needs(block, block, ["07:44-12:31", "", "06:00-14:00"]) == "07:30-12:45"
  expect needs(block, block, ["08:00-12:00", "", "06:00-14:00"]) == block
}

test "each edge is counted separately" {
  reaches = ["07:30-12:00", "08:00-12:30", "07:30-12:00", "08:00-12:30"]
  expect needs("08:00-12:00", "08:00-12:00", reaches) == "07:30-12:30"
}

test "an edge that was trimmed doesn't move" {
  reaches = ["07:00-13:00", "07:00-13:00"]
  expect needs("08:00-12:00", "09:00-12:00", reaches) == "09:00-13:00"
  expect needs("08:00-12:00", "08:00-11:00", reaches) == "07:00-11:00"
}

test "a step can end at midnight, but isn't cut short to fit" {
  reaches = ["00:00-24:00", "00:00-24:00"]
  expect needs("00:30-23:30", "00:30-23:30", reaches) == "00:00-24:00"
  expect needs("00:29-23:31", "00:29-23:31", reaches) == "00:14-23:46"
}
