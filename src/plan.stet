// Compares the folder with an environment's history, and decides what to run.
import ./folder { Change, Folder }
import ./history { History, Step }
import ./names { Number }

// Something that a person has to resolve before any script may run.
pub type Blocker = half_finished(Step)

pub fn Blocker.message(self) -> Text {
  match self {
    :half_finished(step) => "{step.source().file} is half-finished"
  }
}

pub type Refusal = blocked(List<Blocker>)

pub fn Refusal.lines(self) -> List<Text> {
  match self {
    :blocked(found) => found.map(blocker => blocker.message())
  }
}

pub fn blockers(scripts: Folder, past: History) -> List<Blocker> {
  var found = List<Blocker>()
  if past.unfinished is some(step) { found.push(:half_finished(step)) }
  found
}

fn refuse_if_blocked(scripts: Folder, past: History) {
  found = blockers(scripts, past)
  if not found.is_empty() { fail Refusal.blocked(found) }
}

// Returns the scripts that bring the environment up to change `last`, in order.
pub fn pending_changes(scripts: Folder, past: History, last: Number) -> List<Change> {
  scripts.changes.values().filter(change => {
    change.span().last <= last and not past.has_any(change.numbers)
  })
}

// Plans an `apply` that goes no further than change `last`.
pub fn forward(scripts: Folder, past: History, last: Number) -> List<Step> {
  refuse_if_blocked(scripts, past)
  pending_changes(scripts, past, last).map(change => Step.apply(change))
}
