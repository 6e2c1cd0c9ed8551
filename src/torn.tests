const at = `{"at":"2027-01-06T00:00:00Z","event":`

test "any time is torn wherever it's cut" (days: u16, micros: u32) {
  moment = Moment.epoch() + 24h * Int(days) + each(1us, 1ms) * Int(micros)
  line = `{"at":` + json.encode(moment)
  for size in 0..=line.size { expect is_unfinished_line(line[..size]) }
}

test "a time that there never was is garbage" {
  start =
    each("2027-2", "2027-02-29", "2027-01-06t", "2027-01-06T24", "2027-01-06T00:00:00.0000000")
  expect not is_unfinished_line(`{"at":"` + start)
}

test "JSON that's well formed so far is garbage if the program wouldn't write it" {
  start = each(
    ` `,
    `"finishes`,
    `"finished",`,
    `"finished"}}`,
    `{"began`,
    `{"follows":""`,
    `{"follows":"a b`,
    `{"failed":"\u0041`,
    `{"failed":"\x`,
    `{"withdrawn":{"first":01`,
    `{"withdrawn":{"first":2,"last":1}`,
    `{"withdrawn":{"first":99999999999999999999`,
    `{"started":{"apply":{"source":{"file":"a`,
    `{"started":{"apply":{"source":{"file":"1a`,
    `{"started":{"apply":{"source":{"file":"12"`,
    `{"started":{"apply":{"source":{"file":"2-1_`,
    `{"started":{"undo":[{"first":1,"last":1},{"file":"2_a.undo"`,
    `{"started":{"repeat":{"file":"a.repeat","checksum":"abc"`,
    `{"started":{"repeat":{"file":"a.repeat","checksum":"abg`,
    `{"started":{"repeat":{"file":"` + "a".repeat(256),
  )

  expect not is_unfinished_line(at + start)
}

test "a list is torn only if it can still rise to where its name says" {
  source = `{"file":"8-120_a","checksum":"` + "0".repeat(64) + `"}`
  start = at + `{"started":{"apply":{"source":` + source + `,"numbers":[`
  expect is_unfinished_line(start + each("", "8", "8,1", "8,9,9", "8,99,12", "8,120]"))
  expect not is_unfinished_line(start + each("9", "8]", "8,0", "8,8,", "8,99,13", "8,120,"))
}
