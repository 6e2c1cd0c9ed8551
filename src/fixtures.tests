// Helpers for the tests of the modules that use no ports.
import ./folder { Folder }
import ./history { History, Step }
import ./plan
import ./refusal { LateArrival }

// Each entry is a file's name, which may be followed by "=" and its text.
pub fn folder_of(entries: [Str]) -> Folder {
  texts = Map.of(entries, entry => (copy entry.cut('=').0, copy (entry.cut('=').1 else "")))
  Folder.of(texts.keys(), file => copy texts[file].bytes)
}

pub fn run_all(edit past: History, steps: [Step]) {
  for step in steps {
    past.record(:started(step))
    past.record(:finished)
  }
}

// The history of an environment that has had a full `apply --allow-late` of this folder.
pub fn history_after(entries: [Str]) -> History {
  var past = History.new()
  steps = plan.forward(folder_of(entries), past, plan.Scope { allows_late: true }).steps
  run_all(edit past, steps)
  past
}

pub fn apply_step(entry: Str) -> Step { :apply(folder_of([entry]).changes.values()[0]) }

pub fn late(file: Text, unlisted_by: Text? = none) -> LateArrival {
  LateArrival { file, unlisted_by }
}
