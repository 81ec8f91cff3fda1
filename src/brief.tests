import ./samples { meeting, meeting_with }

test "the example is read" {
  brief = Brief.from_json(meeting)
  expect brief.places["Los Angeles"].offset.minutes == -420
  expect brief.places["Cairo"].weekend == [:fri, :sat]
  expect brief.speakers["Mia"].awake == Hours { from: 540, to: 60 }
  expect brief.sessions[2].audience["Delhi"] == 160
}

test "offsets and hours read back as they're written" (offset: UtcOffset, hours: Hours) {
  expect UtcOffset.read("{offset}") == offset
  expect Hours.read("{hours}") == hours
}

test "an offset's sign covers its minutes" {
  expect UtcOffset.read("-03:30") == UtcOffset { minutes: -210 }
}

test "hours may end at 24:00" {
  expect Hours.read("08:00-24:00") == Hours { from: 480, to: 0 }
}

test "malformed offsets and hours are refused" {
  expect UtcOffset.read(each("", "05:30", "+5", "+24:00", "+05:30:15", "+-05:30")) is none
  expect Hours.read(each("", "08:00", "08:00-08:00", "00:00-24:00", "8-17", "08:60-17:00")) is none
}

test "a name that looks like part of a path is given as it is" {
  name = each("", "*", "Dr. A [B], line 3", `{"Al\": ","}`, "a\nb")
  source =
    meeting_with(`"Mia": {`, json.quote(name) + `: {`).replace(`, "min_rest_minutes": 600`, "")
  _ = Brief.from_json(source) catch e {
    expect e.path == "speakers.{name}.min_rest_minutes"
    expect "{e.reason}" == "is needed (line 28)"
    return
  }

  panic("the brief is refused")
}

test "a misspelled field, a repeated name and a bad table are refused" {
  (before, after) = each(
    (`"forbidden"`, `"forbiden"`),
    (`"Ben": `, `"Ana": `),
    ("[8, 9, ", "[8, "),
    ("[8, 9, ", "[-8, 9, "),
    (`"every": 30`, `"every": 0`),
  )
  expect Brief.from_json(meeting_with(before, after)) fails Misreading { .. }
}

test "a brief that's damaged anywhere is read or refused, and no name is hidden" (
  at: u16,
  lost: u8,
) {
  from = at % meeting.size
  rest = meeting[min(from + lost % 40, meeting.size)..]
  added = each("", `"`, `\`, `\ud800`, "-", ",", "[", "]", `{`, "}", `"a": 1,`)
  _ = Brief.from_json(concat([meeting[..from], added, rest])) catch e {
    expect not "{e}".has('*')
    return
  }
}
