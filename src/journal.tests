import system { FakeDisk }
import ./fixtures
import ./folder { Change, Numbers, Source }
import ./names { Number, Span }

with Fs, Disk, FileInfo, FileControl = FakeDisk.new()

const created = `{"at":"2027-01-06T00:00:00Z","event":"created"}`

const started = `{"at":"2027-01-06T00:00:01Z","event":{"started":{"apply":`
  + `{"source":{"file":"1_a.sql","checksum":"abc"},"numbers":[1]}}}}`

const finished = `{"at":"2027-01-06T00:00:02Z","event":"finished"}`

fn source_of(file: Str, text: Str) -> Source { Source { file, checksum: folder.checksum_of(text) } }

// A script as the folder would have it.
fn script(name: Str, text: Str, numbers: Numbers) -> Change {
  span = Span { first: numbers[0], last: numbers[numbers.size - 1] }
  Change { source: source_of("{span.text()}_{name}", text), numbers }
}

fn journal_of(events: [Event]) -> Text {
  line_for(:created) + events.map(event => line_for(event)).join("")
}

test "a journal is read with either line ending, even if the last one is missing" {
  text = [created, started, finished].join(each("\n", "\r\n")) + each("", "\n")
  contents = parse("staging", text)
  expect contents.past.numbers == Set.of([1]) and contents.size == text.size
}

test "a torn last line is dropped" {
  whole = "{created}\n{started}\n"
  contents = parse("staging", concat([whole, finished[..each(0..finished.size)]]))
  expect contents.past.unfinished is not none and contents.size == whole.size
  expect parse("staging", concat([whole, [0, 0, 0], finished[3..], "\n"])).size == whole.size
}

test "a short last line of zeros is dropped, but a long one is refused" {
  short = concat([created, "\n", List.filled(200, u8(0))])
  expect parse("a", concat([short, each("", "\n")])).entries.size == 1
  expect parse("a", concat([short, [0]])) fails Unusable.damaged(
    "a",
    2,
    "its zeros may hide scripts that ran",
  )
}

test "a whole line that isn't an entry is refused, and so are zeros before the last line" {
  expect parse("a", "{created}\n<<<<<<< HEAD\n{started}\n") fails Unusable.damaged("a", 2, _)
  expect parse("a", "{created}\n{started[1..]}\n") fails Unusable.damaged("a", 2, _)
  expect parse("a", "{created}\n{started.replace("[1]", "[]")}\n") fails Unusable.damaged("a", 2, _)
  expect parse("a", concat([created, "\n", [0], "\n", started])) fails Unusable.damaged("a", 2, _)
}

test "a journal that lost its beginning isn't taken for a fresh one" {
  expect parse("a", each("", "{started}\n")) fails Unusable.damaged("a", 1, _)
}

test "a leader's name can't lead out of the folder of journals" {
  line = line_for(:follows("staging")).replace("staging", each("../staging", ""))
  expect parse("a", "{created}\n{line}") fails Unusable.damaged("a", 2, _)
}

test "a merge that applies a change twice is refused" {
  text = [created, started, finished, started, finished].join("\n")
  expect parse("a", text) fails Unusable.damaged("a", 4, "it contradicts the lines before it")
}

test "a changed byte is read or refused, and never panics" (position: u16, byte: u8) {
  var text = concat([created, "\n", started, "\n", finished, "\n"])
  text[Int(position) % text.size] = byte
  _ = parse("a", text) catch e { expect e is :damaged(_, _, _) }
}

test "any event is one line, which reads back" (event: Event) {
  (line, rest) = line_for(event).cut('\n')
  expect rest == "" and not line.has(0)
  expect json.decode_saved<Entry>(line).event == event
}

fn expect_torn_at_every_byte(event: Event) {
  line = line_for(event).trim_end().bytes
  for size in 0..line.size {
    expect parse("a", concat([created, "\n", line[..size]])).size == created.size + 1
  }
}

test "any event that the program could record is torn, wherever it's cut short" (event: Event) {
  expect_torn_at_every_byte(made_real(event))
}

// Gives a generated event the names, checksums and numbers that real files can have.
fn made_real(event: Event) -> Event {
  match event {
    :started(:apply(change)) => :started(:apply(real_change(change)))
    :started(:undo(span, source)) => :started(:undo(span, real_source("{span.text()}_", source)))
    :started(:repeat(source)) => :started(:repeat(real_source("", source)))
    :failed(reason) => :failed(reason.first_bytes(255))
    :not_started(reason) => :not_started(reason.first_bytes(255))
    :follows(some(leader)) => :follows(leader.first_bytes(255))
    :edit_accepted(span, source) => :edit_accepted(span, real_source("00{span.text()}_", source))
    :renumbered(was, now) => :renumbered(real_single(was), real_change(now))
    :told_apart(was, now) => :told_apart(real_single(was), real_change(now))
    :swapped(was, now) => :swapped(real_single(was), real_change(now))
    else => event
  }
}

fn real_source(prefix: Str, source: Source) -> Source {
  source_of((prefix + source.file).first_bytes(255), source.checksum)
}

fn real_change(change: Change) -> Change {
  numbers = Set.of(change.numbers).keys().sorted()
  var real = script(change.source.file, change.source.checksum, numbers)
  real.source.file = real.source.file.first_bytes(255)
  real
}

// It may have another number than its name says, as after a swap.
fn real_single(change: Change) -> Change {
  Change { ..real_change(change), numbers: [change.span().last] }
}

test "each kind of event is torn wherever it's cut, with awkward or long names and large numbers" {
  name = each(`a"\` + "\n\u{1}\u{7f}é€😀", "é".repeat(255 - "9223372036854775805-".size * 2))
  for event in every_kind(name, name, each(0, 97, Int.max_value() - 4)) {
    expect_torn_at_every_byte(event)
  }
}

// One history that has every kind of event and of step, whatever the names and the numbers are.
fn every_kind(name: Text, reason: Text, low: Number) -> List<Event> {
  one = script(name, "one", [low])
  two = script(name, "two", [low + 1])
  both = script(name, "both", [low + 2, low + 4])
  moved = script(name, "one", [low + 3])
  [
    :started(:apply(one)),
    :finished,
    :started(:apply(two)),
    :failed(reason),
    :follows("staging"),
    :marked_done,
    :started(:apply(both)),
    :not_started(reason),
    :started(:apply(both)),
    :finished,
    :started(:undo(both.span(), both.source)),
    :marked_not_done,
    :told_apart(one, moved),
    :renumbered(one, moved),
    :swapped(moved, script(name, "one", two.numbers)),
    :edit_accepted(both.span(), script(name, "edited", both.numbers).source),
    :removal_accepted(both.span()),
    :withdrawn(two.span()),
    :follows(none),
    :started(:repeat(one.source)),
    :finished,
  ]
}

// This leaves room for the numbers above it, up to the largest that a script can have.
type Low = Number where it <= Int.max_value() - 4

test "each kind of event is read back from the disk" (name: Text, reason: Text, low: Low) {
  events = every_kind(name, reason, low)
  var past = History.new()
  create("journals", "a")
  for at, event in events {
    record_one(event)
    past.record(event)
    contents = load("journals", "a", wait: 0s).contents
    expect contents.entries.map(entry => entry.event) == [Event.created] + events[..at + 1]
    expect contents.past == past
  }
}

fn record_one(event: Event) {
  var log = open("journals", "a")
  log.record(event)
}

test "awkward names and the largest numbers are read back" {
  text = each("a\nb", "\u{0}", `"\`, "\r", "\u{feff}é😀")
  events = every_kind(text, text, each(9_007_199_254_740_993, Int.max_value() - 4))
  lines = ([Event.created] + events).map(event => line_for(event))
  expect parse("a", lines.join("")).entries[1..].map(entry => entry.event) == events
}

// The line reads back, so later runs add to it. But its block never reaches the disk.
test "scripts aren't forgotten if a line's sync failed, and it couldn't be cut off" {
  create("journals", "a")
  changes = List.filled_by(24, at => script("a", "", [at * 2]))
  events = changes.flat_map(change => [Event.started(:apply(change)), :finished])
  unlucky = each(28..36)
  for at, event in events {
    var log = open("journals", "a")
    if at == unlucky {
      Fs.failing_syncs = 1
      Disk.truncate_and_reopen.answer_next(:failed(:other))
      expect log.record(event) fails io.Error { .. }
    } else {
      log.record(event)
    }
  }

  Disk.restart(0)
  snapshot = load("journals", "a", wait: 0s) catch Unusable.damaged(_, _, _) { return }
  expect snapshot.contents.past.applied.size == 24
}

// A start may only be dropped if it's the one line that was torn, since its script hadn't begun.
// The names are short, so that the zeros hide as many lines as they can.
test "zeros anywhere are refused, or hide no script that may have run" {
  source = source_of(".repeat", "")
  events: List<Event> = [
    :created,
    :started(:repeat(source)),
    :finished,
    :started(:apply(script("a", "", [1]))),
    :finished,
    :withdrawn(Span { first: 1, last: 1 }),
    :started(:repeat(source)),
    :failed(""),
    :marked_not_done,
  ]

  written = events[..each(2..=events.size)]
  whole = written.map(event => line_for(event)).join("")
  count = each(1, 60, 512, 4096)
  for from in 0..whole.size {
    var text = copy whole.bytes
    for at in from..min(from + count, text.size) { text[at] = 0 }
    kept = parse("a", text) catch Unusable.damaged(_, _, _) { continue }
    lost = written[kept.entries.size..]
    expect lost.size == 1 or not lost.any(event => event is :started(_))
  }
}

test "whatever byte fills a journal's last block from whatever place, that line is refused" {
  set_time_limit(120s)
  whole = journal_of(every_kind("a", "exit code 1", 1)).bytes
  garbage = u8(each(0..=255))
  if garbage == '\n' { return }  // That makes whole lines, which have their own tests.

  for from in 0..whole.size {
    line = whole[..from].count(byte => byte == '\n') + 1
    text = concat([whole[..from], List.filled(512, garbage)])
    expect parse("a", text) fails Unusable.damaged("a", found, _) and found == line
  }
}

test "a last line is refused if it ends in a byte that's in no line, wherever it's cut" {
  garbage: u8 = each(0x01, 0x0b, 0x1f, 0xc0, 0xff)
  for event in every_kind("é😀\n", "exit code 1", 1) {
    line = line_for(event).bytes
    for at in 0..line.size {
      text = concat([created, "\n", line[..at], [garbage]])
      expect parse("a", text) fails Unusable.damaged("a", 2, _)
    }
  }
}

// Each script in effect or unfinished, by its numbers alone.
fn numbers_in(past: History) -> (List<Numbers>, Numbers?) {
  running: Numbers? = if past.unfinished is some(:apply(change)) { change.numbers } else { none }
  (past.applied.map(applied => applied.change.numbers), running)
}

// The scripts all have one text, so a damaged number can always be taken for another's. No list
// has a gap, since a flip there could leave one that's plausible.
test "any flipped bit is refused, or leaves the same changes in effect" {
  (one, two, three) = (script("a", "", [1]), script("b", "", [2]), script("c", "", [3]))
  (all, more) = (script("all", "", [4, 5, 6, 7]), script("more", "", [8, 9]))
  ran = [one, two, three, all].flat_map(change => [Event.started(:apply(change)), :finished])
  last: Event = each(
    :started(:apply(more)),
    :started(:undo(all.span(), all.source)),
    :edit_accepted(two.span(), script("b", "edited", [2]).source),
    :renumbered(two, script("b", "", [10])),
    :told_apart(two, script("b", "", [10])),
    :swapped(one, script("a", "", [2])),
  )

  whole = journal_of(ran + [last]).bytes
  written = parse("a", whole).past
  bit: u8 = each(1, 2, 4, 8, 16, 32, 64, 128)
  for at in 0..whole.size {
    var text = copy whole
    text[at] ^= bit
    found = parse("a", text) catch Unusable.damaged(_, _, _) { continue }
    expect numbers_in(found.past) == numbers_in(written)
  }
}

type Few = Number where it <= 4

test "a script's line is read exactly if a folder could have had that script" (
  first: Few,
  last: Few,
  numbers: List<Few>,
) {
  file = if first == last { "0{first}_a" } else { "{first}-{last}_a" }
  list = each(numbers, [first] + numbers.first_items(2) + [last]).map(number => "{number}")
  header = if first == last { "" } else { "runonce replaces: {list.join(" ")}" }
  in_folder = fixtures.folder_of(["{file}={header}"]).changes.values()[0].numbers catch _ { [9] }

  line = started.replace("1_a.sql", file).replace("[1]", "[{list.join(",")}]")
  text = "{created}\n{line}{each("", "\n")}"
  if in_folder.map(number => "{number}") == list {
    expect parse("a", text).entries.size == 2
  } else {
    expect parse("a", text) fails Unusable.damaged("a", 2, _)
  }
}

test "a line about a script that's marked both undo and repeat is still read, whole or torn" {
  change = script("a", "", [1])
  step: history.Step = each(
    :repeat(Source { ..change.source, file: "views.undo.repeat.sh" }),
    :undo(change.span(), Source { ..change.source, file: "1_a.repeat.undo.sh" }),
  )

  text = journal_of([:started(:apply(change)), :finished, :started(step)])
  expect parse("a", text).past.unfinished == step
  expect_torn_at_every_byte(:started(step))
}
