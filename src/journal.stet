// An environment's journal: a file that only grows, with one line of JSON for each event.
import io
import json { Json }
import ./history { Environment, Event, History }
import ./torn

pub data Entry { at: Moment, event: Event }

Entry is Json { is_saved = true }

pub type Unusable =
  | unknown(environment: Text)
  | no_journals
  | exists(environment: Text)
  | damaged(environment: Text, line: Int, reason: Text)

pub fn Unusable.message(self) -> Text {
  match self {
    :unknown(environment) =>
      "{environment} has no journal. If it's a new environment, run: runonce init {environment}"
    :no_journals => "there are no journals. To start one, run: runonce init ENVIRONMENT"
    :exists(environment) => "{environment} already has a journal"
    :damaged(environment, line, reason) =>
      "the journal of {environment} is damaged at line {line}: {reason}"
  }
}

// `size` is the number of bytes that the entries take, without any torn line after them.
pub data Contents { entries: List<Entry>, past: History, size: Size }

const suffix = ".journal"

fn path_of(journals: Path, environment: Environment) -> Path { "{journals}/{environment}{suffix}" }

fn line_for(event: Event) -> Text {
  claim any json.encode<Entry>(entry) returned text {
    entry.event == event and result == "{text}\n"
  }

  "{json.encode(Entry { at: Clock.now(), event })}\n"
}

// Nothing else creates a journal. If `apply` did, a mistyped name or the wrong working folder would
// run every script again.
pub fn create(journals: Path, environment: Environment) {
  io.make_folders(journals)
  io.save_new(
    path_of(journals, environment),
    line_for(:created),
  ) catch io.Error { reason: :exists, .. } {
    fail Unusable.exists(environment)
  }
}

// Returns the environments that have a journal, by name.
pub fn environments(journals: Path) -> List<Environment> {
  files = io.list_names(journals) catch io.Error { reason: :missing, .. } { [] }
  found = files.filter_map(file => Environment.of(try file.strip_suffix(suffix)))
  if found.is_empty() { fail Unusable.no_journals }
  found
}

// `is_in_use` says that another run had the journal open for all of the wait.
pub data Snapshot { contents: Contents, is_in_use: Bool }

pub fn load(journals: Path, environment: Environment, wait: Duration) -> Snapshot {
  file = io.open(path_of(journals, environment)) catch io.Error { reason: :missing, .. } {
    fail Unusable.unknown(environment)
  }

  var is_in_use = false
  file.lock(wait, shared: true) catch io.Error { reason: :busy, .. } { is_in_use = true }
  text = file.read_all()

  // Otherwise a power cut could take back a line that a killed run left, and that this reported.
  // A disk that can't be written has no such line.
  file.sync() catch io.Error { reason: :read_only | :unsupported, .. } {}
  Snapshot { contents: parse(environment, text), is_in_use }
}

// A journal that's open for writing. Other runs for this environment wait until it's dropped.
pub unique type Journal {
  pub readonly environment: Environment,
  pub readonly past: History,
  file: io.Appender,
}

pub fn open(journals: Path, environment: Environment) -> Journal {
  path = path_of(journals, environment)
  if not io.exists(path) { fail Unusable.unknown(environment) }

  var file = io.open_appender(path)
  text = file.file.read_all()
  contents = parse(environment, text)
  file.cut_to(contents.size)
  if not text[..contents.size].ends_with("\n") { file.add("\n") }
  file.sync()  // A run that was killed may have left its last line only in memory.
  Journal { environment, past: contents.past, file }
}

// The event is on the disk when this returns.
pub fn Journal.record(edit self, event: Event) {
  claim if succeeds { io.Appender.add returned _ }
  claim if succeeds {
    after io.Appender.add(_, _) returned _ { io.Appender.sync returned _ }
  }

  claim before io.Appender.add(_, _) {
    last History.record(_, checked) returned _ and checked == event
  }

  // It adds just one line, and that's this event's.
  claim io.Appender.add.calls.size <= 1
  claim before io.Appender.add(_, added) {
    any line_for(written) returned line { written == event and added == line.bytes }
  }

  @past.record(event) catch _ { panic("a command only records what its history allows") }
  @file.add(line_for(event))
  @file.sync()
}

fn parse(environment: Str, text: [u8]) -> Contents {
  var entries = List<Entry>(), past = History.new(), size: Size = 0
  while size < text.size {
    (line, rest) = text[size..].cut('\n')
    line_number = entries.size + 1
    entry = match judge(line, rest) {
      :whole(found) => found
      :torn => break
      :damaged(reason) => fail Unusable.damaged(environment, line_number, reason)
    }

    if entries.is_empty() {
      if entry.event is not :created { fail without_beginning(environment) }
    } else {
      past.record(entry.event) catch e {
        fail Unusable.damaged(environment, line_number, match e {
          history.Impossible(_) => "it contradicts the lines before it"
          history.Misnumbered(_) => "its script's numbers don't run in order as its name says"
        })
      }
    }

    entries.push(entry)
    size = text.size - (rest?.size else 0)
  }

  if entries.is_empty() { fail without_beginning(environment) }
  Contents { entries, past, size }
}

fn without_beginning(environment: Str) -> Unusable {
  :damaged(environment, 1, "its beginning is missing")
}

type Line =
  | whole(Entry)
  | torn  // It's the last, and a crash could have left it like this.
  | damaged(reason: Text)

// A line that starts a script and any other line take more than this together.
const max_zeroed_line_bytes = 200

// `rest` is what follows the line's newline, or none if it has no newline.
//
// A crash can leave the last line short, or with zeros in it. It's safe to drop such a line: no
// script starts until its line is on the disk, and one whose end is lost counts as half-finished.
// Anything else may have overwritten whole lines, so it's damage.
fn judge(line: [u8], rest: [u8]?) -> Line {
  has_newline = rest is not none
  is_last = (rest?.size else 0) == 0
  entry = json.decode_saved<Entry>(line) catch e {
    return if line.has(0) and line.size > max_zeroed_line_bytes {
      // A disk can lose a whole block, with its newlines, so this may have been several lines.
      :damaged("its zeros may hide scripts that ran")
    } else if line.has(0) and is_last {
      :torn
    } else if not has_newline and torn.is_unfinished_line(line) {
      :torn
    } else {
      :damaged("{e}")
    }
  }

  // JSON allows blanks after a value, but without a newline they may have overwritten later lines.
  is_ended = has_newline or line.ends_with("}") or line.ends_with("}\r")
  if is_ended { :whole(entry) } else { :damaged("it ends in blanks") }
}
