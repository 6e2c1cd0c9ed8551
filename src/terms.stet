// The terms in which the claims about blocking, plans and undoing are written. Some look like the
// code that they check, but don't merge the two, or one slip would change both.
import ./folder { Change, Folder }
import ./following
import ./history { Applied, History, Step }
import ./names { Number }

// No script is half-finished, edited or missing, and no swap is half resolved.
pub spec fn is_settled(scripts: Folder, past: History) -> Bool {
  past.unfinished is none and every applied in past.applied {
    if scripts.changes.get(applied.change.span()) is some(now) {
      now.source.checksum == applied.change.source.checksum and not applied.is_unconfirmed
    } else {
      applied.may_be_missing or scripts.has_consolidated(applied.change.numbers)
    }
  }
}

// Every step has ended, and the folder has each applied script just as it was applied.
pub spec fn is_untouched(scripts: Folder, past: History) -> Bool {
  past.unfinished is none and every applied in past.applied {
    scripts.changes.get(applied.change.span()) is some(now)
      and now.source.checksum == applied.change.source.checksum
      and not applied.is_unconfirmed
  }
}

// No single script that has yet to run is an applied one under a new number.
pub spec fn is_none_renumbered(scripts: Folder, past: History) -> Bool {
  every span, now in scripts.changes {
    if span.first == span.last and every number in now.numbers { not past.numbers.has(number) } {
      every applied in past.applied { is_another_change(scripts, applied, now) }
    }
  }
}

// The applied script has other text, or the folder still has it in its place, or someone has said
// that the two differ.
pub spec fn is_another_change(scripts: Folder, applied: Applied, change: Change) -> Bool {
  was = applied.change
  was.source.checksum != change.source.checksum
    or (scripts.changes.get(was.span()) is some(now) and now.source.checksum == was.source.checksum)
    or any other in applied.lookalikes {
      other.span() == change.span() and other.source.checksum == change.source.checksum
    }
}

// The folder has the text of an applied script under a number that isn't in effect.
pub spec fn is_renumbering(scripts: Folder, past: History, was: Change, now: Change) -> Bool {
  scripts.changes.get(now.span()) == now
    and was.source.checksum == now.source.checksum
    and every number in now.numbers { not past.numbers.has(number) }
    and any applied in past.applied { applied.change == was }
}

pub spec fn is_planned(number: Number, steps: [Step]) -> Bool {
  any step in steps { step is :apply(change) and change.numbers.has(number) }
}

// The leader has that very script in effect, with that text.
pub spec fn is_tried(step: Step, leader: History) -> Bool {
  match step {
    :apply(change) => following.is_in_effect(change.span(), change.source.checksum, leader)
    :repeat(source) => leader.repeated.get(source.file) == source.checksum
    :undo(_, _) => false
  }
}

pub spec fn are_one_after_another(changes: [Change]) -> Bool {
  every later in 0..changes.size {
    every earlier in 0..later { changes[earlier].span().last <= changes[later].span().first }
  }
}

// The first `kept` scripts have no change above `last`, and the later ones have no other.
pub spec fn is_split_at(past: History, kept: Int, last: Number) -> Bool {
  every at, applied in past.applied {
    every number in applied.change.numbers { (number <= last) == (at < kept) }
  }
}

pub spec fn has_undos_from(scripts: Folder, past: History, kept: Int) -> Bool {
  every at, applied in past.applied { at < kept or scripts.undos.has(applied.change.span()) }
}
