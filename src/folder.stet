// The scripts in the folder, checked and put in order.
import codec
import sha256
import ./names { Number, Span }
import ./originals

// A file's name, and the checksum of its text.
pub data Source { file: Text, checksum: Text }

pub type Numbers = List<Number> where it.size > 0 and it[0] <= it[it.size - 1]

// A script that runs once, and the numbers of the changes that it makes: its own, or for a
// consolidated script, those of its originals.
pub data Change { source: Source, numbers: Numbers }

pub fn Change.span(self) -> Span {
  Span { first: @numbers[0], last: @numbers[@numbers.size - 1] }
}

pub fn Change.is_any_above(self, last: Number) -> Bool { @numbers.any(number => number > last) }

// Its numbers rise from the first in its name to the last, as those of a folder's scripts do.
pub fn Change.is_well_numbered(self) -> Bool {
  names.span_of(@source.file) == @span()
    and every at in 1..@numbers.size { @numbers[at - 1] < @numbers[at] }
}

// The two scripts make no change in common.
pub spec fn are_apart(one: Change, other: Change) -> Bool {
  every number in one.numbers { not other.numbers.has(number) }
}

// Its first and last numbers are its lowest and highest.
pub spec fn is_within_span(numbers: Numbers) -> Bool {
  every number in numbers { numbers[0] <= number <= numbers[numbers.size - 1] }
}

pub spec fn are_in_order(changes: [Change]) -> Bool {
  every later in 0..changes.size {
    every earlier in 0..later { changes[earlier].span().first <= changes[later].span().first }
  }
}

// `changes` and `repeats` are in the order that they run.
pub type Folder {
  pub readonly changes: Map<Span, Change>,
  pub readonly undos: Map<Span, Source>,
  pub readonly repeats: List<Source>,
  pub readonly outermost: Map<Number, Span>,  // For every change, the largest script that makes it.
}
  claim every _, change in @changes {
    every number in change.numbers { @outermost.has(number) }
  }

  claim every span, change in @changes { change.span() == span }
  claim every _, change in @changes { is_within_span(change.numbers) }
  claim are_in_order(@changes.values())
  claim every number, span in @outermost {
    @changes.get(span) is some(change) and change.numbers.has(number)
  }

  claim are_named_alike(@undos, @changes)

// Each undo script is named after the script of its number or range, if there is one.
spec fn are_named_alike(undos: Map<Span, Source>, changes: Map<Span, Change>) -> Bool {
  every span, undo in undos {
    if changes.get(span) is some(change) { names.is_named_after(undo.file, change.source.file) }
  }
}

pub type Invalid =
  | bad_name(file: Text)
  | undo_and_repeat(file: Text)
  | same_number(file: Text, other: Text)
  | stray_undo(file: Text)
  | misnamed_undo(file: Text, script: Text)
  | bad_originals(file: Text, span: Span)
  | not_consolidated(file: Text)
  | overlap(file: Text, other: Text)
  | numbered_subfolder(subfolder: Text)
  | in_subfolder(subfolder: Text, file: Text)

pub fn Invalid.message(self) -> Text {
  match self {
    :bad_name(file) => "{file} isn't named like a script, such as 001_name.sql or name.repeat.sql"
    :undo_and_repeat(file) =>
      "{file} is marked both undo and repeat, but repeat scripts are never undone"
    :same_number(file, other) => "{file} and {other} have the same number"
    :stray_undo(file) => "{file} has no script to undo"
    :misnamed_undo(file, script) => "{file} isn't named after {script}, which has its number"
    :bad_originals(file, span) =>
      "{file} has to list the numbers of all its originals, from {span.first} to {span.last}, "
        + "as in: -- runonce replaces: 1 2 3"
    :not_consolidated(file) => "{file} lists originals, so it needs a name such as 001-020_name.sql"
    :overlap(file, other) =>
      "{file} and {other} share an original, but neither has all of the other's"
    :numbered_subfolder(subfolder) =>
      "the subfolder {subfolder} is numbered like a script, but scripts in subfolders never run"
    :in_subfolder(subfolder, file) =>
      "the subfolder {subfolder} holds {file}, but scripts in subfolders never run"
  }
}

pub fn checksum_of(text: [u8]) -> Text { codec.hex(sha256.sha256(text)) }

// Makes a Folder from the names of its files. It asks for one text at a time, and keeps none.
pub fn Folder.of<E>(files: [Text], read_file: fn(Str) -> List<u8> fails E) -> Folder {
  var changes = List<Change>(), undos = Map<Span, Source>(), repeats = List<Source>()
  for file in files {
    invariant every change in changes { is_within_span(change.numbers) }

    role = names.role_of(file) else fail Invalid.bad_name(file)
    text = read_file(file)
    source = Source { file, checksum: checksum_of(text) }
    match role {
      :change(span) => changes.push(Change { source, numbers: numbers_of(file, span, text) })
      :undo(span) => {
        if undos.get(span) is some(other) { fail Invalid.same_number(other.file, file) }
        undos[span] = source
      }
      :repeat => repeats.push(source)
      :undo_and_repeat => fail Invalid.undo_and_repeat(file)
    }
  }

  repeats.sort_by(source => source.file[..])
  by_span = in_running_order(changes)
  check_undo_names(undos, by_span)
  scripts = Folder { outermost: outermost_of(by_span), changes: by_span, undos, repeats }
  scripts.check_undos()
  scripts.check_nesting()
  scripts
}

fn numbers_of(file: Str, span: Span, text: [u8]) -> Numbers {
  claim if succeeds { is_within_span(result) }

  listed = originals.listed_in(text)
  if not span.is_consolidated() {
    if listed != [] { fail Invalid.not_consolidated(file) }
    return [span.first]
  }

  numbers = listed else fail Invalid.bad_originals(file, span)
  if numbers.first() != span.first or numbers.last() != span.last {
    fail Invalid.bad_originals(file, span)
  }

  numbers
}

pub spec fn Folder.has_consolidated(self, numbers: Numbers) -> Bool {
  any span, change in @changes {
    span.first < span.last and every number in numbers { change.numbers.has(number) }
  }
}

// Returns true if the folder has a consolidated script that makes all of these changes.
pub fn Folder.replaces(self, numbers: Numbers) -> Bool {
  claim if result { @has_consolidated(numbers) }

  @outermost.get(numbers[0]) is some(span)
    and span.is_consolidated()
    and numbers.all(number => @outermost.get(number) == span)
}

// An undo script that was forgotten in a renumbering would undo whatever took its number.
fn check_undo_names(undos: Map<Span, Source>, changes: Map<Span, Change>) {
  claim succeeds == are_named_alike(undos, changes)

  for span, undo in undos {
    script = (changes.get(span) else continue).source.file
    if not names.is_named_after(undo.file, script) { fail Invalid.misnamed_undo(undo.file, script) }
  }
}

fn Folder.check_undos(self) {
  for span, undo in @undos {
    // An original's undo script may outlive it, for the environments that ran that original.
    if not @changes.has(span) and not @replaces([span.first, span.last]) {
      fail Invalid.stray_undo(undo.file)
    }
  }
}

// Two scripts have to be apart, or one inside the other. Then a plan loses nothing by always
// taking the larger.
fn Folder.check_nesting(self) {
  var innermost = Map<Number, Span>()
  for span, change in @changes {
    around = innermost.get(span.first).map(found => copy found)
    for number in change.numbers {
      if innermost.get(number) != around {
        other =
          innermost.get(number) else around else panic("two values that differ aren't both none")
        fail Invalid.overlap(@changes[other].source.file, change.source.file)
      }

      innermost[number] = span
    }
  }
}

fn outermost_of(changes: Map<Span, Change>) -> Map<Number, Span> {
  claim every _, change in changes {
    every number in change.numbers { result.has(number) }
  }

  claim every number, span in result {
    changes.get(span) is some(change) and change.numbers.has(number)
  }

  var outermost = Map<Number, Span>()
  for span, change in changes {
    for number in change.numbers {
      if not outermost.has(number) { outermost[number] = span }
    }
  }

  outermost
}

// A consolidated script takes the place of its first original, and comes just before it.
fn in_running_order(take changes: List<Change>) -> Map<Span, Change> {
  claim if succeeds {
    every span, change in result { change.span() == span }
  }

  claim if succeeds { are_in_order(result.values()) }
  claim if succeeds {
    every _, change in result { (old changes).has(change) }
  }

  changes.sort_by(change => (change.span().first, -change.numbers.size))
  spec sorted = changes
  var by_span = Map<Span, Change>()
  for at, change in take changes {
    invariant by_span.values() == sorted[..at]

    span = change.span()
    if by_span.get(span) is some(other) {
      fail Invalid.same_number(other.source.file, change.source.file)
    }

    by_span[span] = change
  }

  by_span
}
