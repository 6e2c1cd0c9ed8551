const created = `{"at":"2027-01-06T00:00:00Z","event":"created"}`

const started = `{"at":"2027-01-06T00:00:01Z","event":{"started":{"apply":`
  + `{"source":{"file":"1_a.sql","checksum":"abc"},"numbers":[1]}}}}`

const finished = `{"at":"2027-01-06T00:00:02Z","event":"finished"}`

test "a journal is read with either line ending, even if the last one is missing" {
  text = [created, started, finished].join(each("\n", "\r\n")) + each("", "\n")
  contents = parse("staging", text)
  expect contents.past.numbers == Set.of([1]) and contents.size == text.size
}

test "a torn last line is dropped" {
  whole = "{created}\n{started}\n"
  contents = parse("staging", concat([whole, finished[..each(0..finished.size)]]))
  expect contents.past.unfinished is not none and contents.size == whole.size
  expect parse("staging", concat([whole, [0, 0, 0], finished[3..], "\n"])).size == whole.size
}

test "any other damage is refused" {
  expect parse("a", "{created}\n<<<<<<< HEAD\n{started}\n") fails Unusable.damaged("a", 2, _)
  expect parse("a", "{created}\n{started[1..]}\n") fails Unusable.damaged("a", 2, _)
  expect parse("a", "{created}\n{started.replace("[1]", "[]")}\n") fails Unusable.damaged("a", 2, _)
  expect parse("a", concat([created, "\n", [0], "\n", started])) fails Unusable.damaged("a", 2, _)
}

test "a journal that lost its beginning isn't taken for a fresh one" {
  expect parse("a", each("", "{started}\n")) fails Unusable.damaged("a", 1, _)
}

test "a merge that applies a change twice is refused" {
  text = [created, started, finished, started, finished].join("\n")
  expect parse("a", text) fails Unusable.damaged("a", 4, "it contradicts the lines before it")
}

test "a changed byte is read or refused, and never panics" (position: u16, byte: u8) {
  var text = concat([created, "\n", started, "\n", finished, "\n"])
  text[Int(position) % text.size] = byte
  _ = parse("a", text) catch e { expect e is :damaged(_, _, _) }
}
