// Decides what an `undo` runs.
import ./blocking { refuse_if_blocked }
import ./folder { Folder }
import ./history { History, Step }
import ./names { Number }
import ./refusal { Refusal }
import ./terms { has_undos_from, is_none_renumbered, is_settled, is_split_at, is_untouched }

// How far back an `undo` goes.
pub type Depth =
  | count(Size)       // The scripts that were applied last, whatever their numbers are.
  | to(last: Number)  // Those numbered above this change.

pub fn backward(scripts: Folder, past: History, depth: Depth) -> List<Step> {
  claim if succeeds {
    is_settled(scripts, past) and is_none_renumbered(scripts, past)
  }

  claim if fails Refusal.blocked(_) { not is_untouched(scripts, past) }
  claim if succeeds and depth is :count(asked) { result.size == asked }
  claim if succeeds {
    result.size <= past.applied.size and every at in 0..result.size {
      result[at] is :undo(span, source)
        and span == past.applied[past.applied.size - 1 - at].change.span()
        and scripts.undos.get(span) == source
    }
  }

  // It never uses an undo script that's named differently from the folder's script of that number.
  claim if succeeds {
    every step in result {
      if step is :undo(span, source) and scripts.changes.get(span) is some(change) {
        names.is_named_after(source.file, change.source.file)
      }
    }
  }

  // Going back to a change undoes every change above it, and no other.
  claim if succeeds and depth is :to(last) {
    is_split_at(past, past.applied.size - result.size, last)
  }

  // That's only refused if it can't be done.
  claim if depth is :to(last) and is_untouched(scripts, past) {
    every kept in 0..=past.applied.size {
      if is_split_at(past, kept, last) and has_undos_from(scripts, past, kept) { succeeds }
    }
  }

  refuse_if_blocked(scripts, past)
  count = match depth {
    :count(asked) => asked
    :to(last) => count_above(past, last)
  }

  if count > past.applied.size { fail Refusal.too_few(past.applied.size) }

  var steps = List<Step>()
  for back in 0..count {
    change = past.applied[past.applied.size - 1 - back].change
    undo = scripts.undos.get(change.span()) else fail Refusal.no_undo(change.source.file)
    steps.push(:undo(change.span(), undo))
  }

  steps
}

// Counts the scripts with changes above `last`. Only the latest script can be undone, and only
// whole, so this refuses if any of them has a change that has to stay, or lies under one.
fn count_above(past: History, last: Number) -> Size {
  first = past.applied.find_where(applied => applied.change.is_any_above(last)) else return 0
  for applied in past.applied[first..] {
    change = applied.change
    if change.numbers.all(number => number > last) { continue }
    if change.is_any_above(last) { fail Refusal.on_both_sides(change.source.file, last) }
    fail Refusal.applied_after(change.source.file, past.applied[first].change.source.file)
  }

  past.applied.size - first
}
