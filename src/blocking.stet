// Finds the scripts that stop an environment until someone resolves them.
import ./folder { Change, Folder }
import ./history { Applied, History, Step }
import ./pairing
import ./refusal { Refusal }
import ./terms { is_none_renumbered, is_renumbering, is_settled, is_untouched }

// Something that a person has to resolve before any script may run.
pub type Blocker =
  | half_finished(Step)
  | renumbered(was: Change, now: Change)
  | edited(Change)   // As the folder has it now.
  | missing(Change)  // As it was applied.

pub fn Blocker.file(self) -> Text {
  match self {
    :half_finished(step) => step.source().file
    :renumbered(_, change) | :edited(change) | :missing(change) => change.source.file
  }
}

pub fn Blocker.message(self) -> Text {
  match self {
    :half_finished(_) => "{@file()} is half-finished"
    :renumbered(was, _) => "{@file()} was applied as {was.source.file}"
    :edited(_) => "{@file()} was edited after it was applied"
    :missing(_) => "{@file()} was applied, but is missing from the folder"
  }
}

pub fn refuse_if_blocked(scripts: Folder, past: History) {
  claim if succeeds {
    is_settled(scripts, past) and is_none_renumbered(scripts, past)
  }

  claim if is_untouched(scripts, past) { succeeds }

  found = blockers(scripts, past)
  if not found.is_empty() { fail Refusal.blocked(found) }
}

// These are in the order that they have to be resolved, by kind.
pub fn blockers(scripts: Folder, past: History) -> List<Blocker> {
  claim if is_untouched(scripts, past) { result.is_empty() }
  claim every blocker in result { blocker.is_true_of(scripts, past) }

  var found = List<Blocker>()
  if past.unfinished is some(step) { found.push(:half_finished(step)) }
  for (was, now) in pairing.renumbered(scripts, past) { found.push(:renumbered(was, now)) }
  for applied in past.applied {
    if drift(scripts, applied) is some(blocker) { found.push(blocker) }
  }

  found
}

// Says how the folder has moved away from a script that was applied.
pub fn drift(scripts: Folder, applied: Applied) -> Blocker? {
  was = applied.change
  if scripts.changes.get(was.span()) is some(now) {
    is_same = now.source.checksum == was.source.checksum and not applied.is_unconfirmed
    if is_same { none } else { :edited(now) }
  } else {
    if applied.may_be_missing or scripts.replaces(was.numbers) { none } else { :missing(was) }
  }
}

// It's gone from the folder, and someone has accepted that.
pub fn is_removed(scripts: Folder, applied: Applied) -> Bool {
  applied.may_be_missing and not scripts.changes.has(applied.change.span())
}

pub spec fn Blocker.is_true_of(self, scripts: Folder, past: History) -> Bool {
  match self {
    :half_finished(step) => past.unfinished == step
    :renumbered(was, now) => is_renumbering(scripts, past, was, now)
    :edited(now) => scripts.changes.get(now.span()) == now and any applied in past.applied {
      applied.change.span() == now.span()
        and (applied.change.source.checksum != now.source.checksum or applied.is_unconfirmed)
    }
    :missing(was) => not scripts.changes.has(was.span())
      and any applied in past.applied { applied.change == was and not applied.may_be_missing }
  }
}
