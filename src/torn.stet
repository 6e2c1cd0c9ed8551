// Tells a journal's line that a crash cut short from one that ends in garbage. It spells out how
// each kind of event is written, so a new kind has to be added here too.
import json
import time
import ./history { Environment }
import ./names { Number, Span }

// Returns true if the bytes are the beginning of a line that the program could have written.
pub fn is_unfinished_line(line: [u8]) -> Bool {
  var reader = Reader { rest: line }
  reader.entry() catch stop { return stop is :cut_short }
  false
}

type Stop = cut_short | garbage

// Each method reads one part of a line, and fails with a Stop unless all of it is there.
type Reader { rest: [u8] }

fn Reader.entry(edit self) {
  @literal(`{"at":"`)
  @moment()
  @literal(`","event":`)
  if @skips("\{") {
    @tagged_event()
    @literal("}")
  } else {
    @one_of([`"created"`, `"finished"`, `"marked_done"`, `"marked_not_done"`])
  }

  @literal("}")
}

fn Reader.tagged_event(edit self) {
  if @skips(`"started":{`) {
    @step()
    @literal("}")
  } else if @skips(`"failed":`) or @skips(`"not_started":`) {
    _ = @string(_ => true)
  } else if @skips(`"follows":`) {
    if not @skips("null") { @environment() }
  } else if @skips(`"edit_accepted":`) {
    @span_and_source()
  } else if @skips(`"removal_accepted":`) or @skips(`"withdrawn":`) {
    _ = @span()
  } else {
    @one_of([`"renumbered":[`, `"told_apart":[`, `"swapped":[`])
    @change_as_applied()
    @literal(",")
    @change()
    @literal("]")
  }
}

fn Reader.environment(edit self) {
  if @string(start => Environment.of(start) is not none).is_empty() { fail Stop.garbage }
}

fn Reader.step(edit self) {
  if @skips(`"apply":`) {
    @change()
  } else if @skips(`"undo":`) {
    @span_and_source()
  } else {
    @literal(`"repeat":{"file":`)
    _ = @string(_ => true)
    @checksum()
  }
}

fn Reader.change(edit self) {
  @literal(`{"source":`)
  span = @numbered_file()
  @checksum()
  @literal(`,"numbers":[`)
  var number = @number(span.first, span.first)
  while number < span.last {
    @literal(",")
    number = @number(number + 1, span.last)
  }

  @literal("]}")
}

// Only a single script gets a new number. After a swap, its old one may not be the one in its name.
fn Reader.change_as_applied(edit self) {
  @literal(`{"source":`)
  _ = @numbered_file()
  @checksum()
  @literal(`,"numbers":[`)
  _ = @number(0, Int.max_value())
  @literal("]}")
}

fn Reader.span_and_source(edit self) {
  @literal("[")
  span = @span()
  @literal(",")
  if @numbered_file() != span { fail Stop.garbage }
  @checksum()
  @literal("]")
}

fn Reader.span(edit self) -> Span {
  @literal(`{"first":`)
  first = @number(0, Int.max_value())
  @literal(`,"last":`)
  last = @number(first, Int.max_value())
  @literal("}")
  Span { first, last }
}

// Reads the first half of a source, and returns what the file's name says of its numbers.
fn Reader.numbered_file(edit self) -> Span {
  @literal(`{"file":`)
  names.span_of(@string(could_begin_numbered_name)) else fail Stop.garbage
}

fn could_begin_numbered_name(start: Str) -> Bool {
  // A range's second number may still be too short to be above its first.
  (from, to) = start.cut('-')
  names.span_of("{start}_") is not none
    or (names.parse_number(from) is not none and to is some(rest) and rest.bytes.all(u8.is_digit))
}

const hex_digits = ascii_set("0123456789abcdef")

// Reads the second half of a source.
fn Reader.checksum(edit self) {
  @literal(`,"checksum":"`)
  for _ in 0..64 { @byte_in(hex_digits) }
  @literal(`"}`)
}

const digits = ascii_set("0123456789")

fn Reader.number(edit self, low: Number, high: Number) -> Number {
  claim if succeeds { low <= result <= high }

  written = @rest[..@rest.skip(0, digits)]
  if @rest.is_empty() { fail Stop.cut_short }
  number = written.parse_digits(10) else fail Stop.garbage
  if written[0] == '0' and (written.size > 1 or low > 0) { fail Stop.garbage }

  @rest = @rest[written.size..]
  if @rest.is_empty() and could_begin_number(number, low, high) { fail Stop.cut_short }
  if not (low <= number <= high) { fail Stop.garbage }
  number
}

// Some number from `low` to `high` begins with the digits of `start`. One that's too small needs
// more digits. Adding them could overflow, so this takes a digit off each bound instead: 12 could
// begin a number from 100 to 125, since it lies from 10 to 12.
fn could_begin_number(start: Number, low: Number, high: Number) -> Bool {
  if start < low { could_begin_number(start, low / 10, high / 10) } else { start <= high }
}

// One of these completes any beginning of a real date and time.
const sample_times: [Str] = ["2000-01-01T00:00:00Z", "2000-10-10T00:00:00Z"]

fn Reader.moment(edit self) {
  start = @rest.first_items("2000-01-01T00:00:00".size)
  is_real = sample_times.any(
    sample => time.parse(concat([start, sample.bytes[start.size..]])) is some(moment)
      and "{moment}".bytes.starts_with(start)
  )

  if not is_real { fail Stop.garbage }
  @rest = @rest[start.size..]
  if @skips("Z") { return }

  @literal(".")
  for places in 1..=6 {
    @byte_in(digits)
    if places % 3 == 0 and @skips("Z") { return }
  }

  fail Stop.garbage
}

// File systems allow no longer a name, and a runner's failure has a far shorter reason. Without
// this, any amount of printable garbage could pass for the rest of one.
const max_string_chars = 255

// `could_begin` is asked about each beginning of the string.
fn Reader.string(edit self, could_begin: fn(Str) -> Bool) -> Text {
  @literal(`"`)
  var text = ""
  while not @skips(`"`) {
    if text.char_count() == max_string_chars { fail Stop.garbage }
    text.push_char(@char())
    if not could_begin(text) { fail Stop.garbage }
  }

  text
}

fn Reader.char(edit self) -> Char {
  // The program only escapes ASCII characters, so this tries each of the 128 as it would be
  // written. That notices an escape that's cut short, and refuses one that JSON allows but the
  // program never writes, such as \u0041.
  if @rest.starts_with(`\`) {
    for byte in u8(0)..128 {
      if @skips(written_as(Char(byte))) { return Char(byte) }
    }
  }

  if @rest.trim_partial_char().is_empty() { fail Stop.cut_short }
  (char, _) = @rest.decode_char(0) else fail Stop.garbage
  @rest = @rest.strip_prefix(written_as(char)) else fail Stop.garbage
  char
}

fn written_as(char: Char) -> Text {
  quoted = json.quote("{char}")
  quoted[1..quoted.size - 1]
}

fn Reader.byte_in(edit self, set: AsciiSet) {
  byte = @rest.first() else fail Stop.cut_short
  if not set.has(byte) { fail Stop.garbage }
  @rest = @rest[1..]
}

fn Reader.literal(edit self, text: Str) { @one_of([text]) }

fn Reader.one_of(edit self, choices: [Str]) {
  for choice in choices {
    if @skips(choice) { return }
  }

  fail Stop.garbage
}

// Returns false if something else comes next.
fn Reader.skips(edit self, text: Str) -> Bool {
  if @rest.size < text.size and text.bytes.starts_with(@rest) { fail Stop.cut_short }
  @rest = @rest.strip_prefix(text) else return false
  true
}
