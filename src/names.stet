// What the name of a file in the script folder says about it.

// A change's place in the order.
pub type Number = Int where it >= 0

// Identifies a script that runs once, by the first and the last of the changes that it makes. The
// rest of its file's name is free to change.
pub data Span { first: Number, last: Number } where first <= last

pub fn Span.text(self) -> Text {
  if @first == @last { "{@first}" } else { "{@first}-{@last}" }
}

pub fn Span.is_consolidated(self) -> Bool { @first < @last }

pub type Role =
  | change(Span)
  | undo(Span)
  | repeat
  | undo_and_repeat  // It's named like a script, but can't be run as either.

// Returns true for hidden files, editors' backups and documentation, which are never scripts.
pub fn is_ignored(file: Str) -> Bool {
  file.starts_with(".") or file.ends_with("~") or file.starts_with("README")
}

pub fn begins_with_digit(name: Str) -> Bool { name.get(0) is some('0'..='9') }

// Returns none if the name isn't a script's. A marker comes just before the extension, if there is
// one, so that a stray 1_a.undo.sql.bak is neither run nor taken for a change.
pub fn role_of(file: Str) -> Role? {
  parts = file.split('.').list()
  after_dots = parts[1..].map(part => part.lower_ascii())
  if after_dots.has("undo") and after_dots.has("repeat") { return :undo_and_repeat }

  match parts {
    [name, .., "undo"] | [name, .., "undo", _] => :undo(try span_of(name))
    [_, .., "repeat"] | [_, .., "repeat", _] => :repeat
    _ if parts.any(part => part.lower_ascii() is "undo" | "repeat") => none
    else => :change(try span_of(file))
  }
}

// Returns the number or the range that the name begins with.
pub fn span_of(name: Str) -> Span? {
  (digits, some(_)) = name.cut('_') else return none
  (from, to) = digits.cut('-')
  first = try parse_number(from)
  last = try parse_number(to else from)
  if to is not none and first >= last { return none }
  Span { first, last }
}

// Returns true if what follows the script's first `_` is the undo script's name, alone or before a
// dot. That name lies between the undo script's first `_` and its marker.
pub fn is_named_after(undo: Str, script: Str) -> Bool {
  name = undo.cut_last('.').0.trim_suffix(".undo").cut('_').1 else return false
  rest = script.cut('_').1?.strip_prefix(name) else return false
  rest.is_empty() or rest.starts_with(".")
}

pub fn parse_number(digits: Str) -> Number? { try digits.parse_digits(10) }

expect role_of("007_add_users.sql") == :change(Span { first: 7, last: 7 })
expect role_of("20270106120000_x") == :change(Span { first: 20270106120000, last: 20270106120000 })
expect role_of(each("users.sql", "7.sql", "_a.sql", "1.2_a.sql", "+1_a.sql", "")) is none
expect role_of("99999999999999999999_a.sql") is none

expect role_of(each("7_a.undo.sql", "7_a.undo", "7_v1.2.undo.sh"))
  == :undo(Span { first: 7, last: 7 })

expect role_of(each("7_a.undo.sql.bak", "7_a.UNDO.sql", "a.undo.sql", "undo")) is none
expect role_of(each("views.repeat.sql", "views.repeat", "7_views.repeat.sql")) == :repeat
expect role_of(each("views.repeat.sql.bak", "7_views.Repeat.sql", "repeat.sql")) is none
expect role_of("undo.repeat.sh") == :repeat
expect role_of(each("a.undo.repeat.sh", "1_a.repeat.undo", "a.repeat.UNDO")) == :undo_and_repeat
expect role_of("001-020_all.sql") == :change(Span { first: 1, last: 20 })
expect role_of(each("2-2_a", "2-1_a", "1-_a", "2027-01-06_a")) is none
expect is_ignored(each(".keep", "1_a.sql~", "README.md"))
