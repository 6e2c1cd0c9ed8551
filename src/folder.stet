// The scripts in the folder, checked and put in order.
import codec
import sha256
import ./names { Number, Span }

// A file's name, and the checksum of its text.
pub data Source { file: Text, checksum: Text }

pub type Numbers = List<Number> where it.size > 0 and it[0] <= it[it.size - 1]

// A script that runs once, and the numbers of the changes that it makes.
pub data Change { source: Source, numbers: Numbers }

pub fn Change.span(self) -> Span {
  Span { first: @numbers[0], last: @numbers[@numbers.size - 1] }
}

// `changes` and `repeats` are in the order that they run.
pub type Folder {
  pub readonly changes: Map<Span, Change>,
  pub readonly undos: Map<Span, Source>,
  pub readonly repeats: List<Source>,
}

pub type Invalid =
  | bad_name(file: Text)
  | same_number(file: Text, other: Text)
  | stray_undo(file: Text)

pub fn Invalid.message(self) -> Text {
  match self {
    :bad_name(file) => "{file} isn't named like a script, such as 001_name.sql or name.repeat.sql"
    :same_number(file, other) => "{file} and {other} have the same number"
    :stray_undo(file) => "{file} has no script to undo"
  }
}

pub fn checksum_of(text: [u8]) -> Text { codec.hex(sha256.sha256(text)) }

// Makes a Folder from the names of its files. It asks for one text at a time, and keeps none.
pub fn Folder.of<E>(files: [Text], read_file: fn(Str) -> List<u8> fails E) -> Folder {
  var changes = List<Change>(), undos = Map<Span, Source>(), repeats = List<Source>()
  for file in files {
    role = names.role_of(file) else fail Invalid.bad_name(file)
    source = Source { file, checksum: checksum_of(read_file(file)) }
    match role {
      :change(span) => changes.push(Change { source, numbers: [span.first] })
      :undo(span) => {
        if undos.get(span) is some(other) { fail Invalid.same_number(other.file, file) }
        undos[span] = source
      }
      :repeat => repeats.push(source)
    }
  }

  repeats.sort_by(source => source.file[..])
  scripts = Folder { changes: in_running_order(changes), undos, repeats }
  scripts.check_undos()
  scripts
}

fn Folder.check_undos(self) {
  for span, undo in @undos {
    if not @changes.has(span) { fail Invalid.stray_undo(undo.file) }
  }
}

fn in_running_order(take changes: List<Change>) -> Map<Span, Change> {
  changes.sort_by(change => change.span().first)
  var by_span = Map<Span, Change>()
  for change in take changes {
    span = change.span()
    if by_span.get(span) is some(other) {
      fail Invalid.same_number(other.source.file, change.source.file)
    }

    by_span[span] = change
  }

  by_span
}
