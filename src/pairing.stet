// Recognizes an applied script by its text once it has another number. If that number isn't in
// effect, the script is renumbered. If it is, the script looks edited, and that's a swap.
import ./folder { Change, Folder }
import ./history { Applied, History }
import ./terms { is_renumbering, is_untouched }

// Pairs applied scripts that have left their places with new ones of the same text, in order of
// number. Each pair is the script as it was applied, and as the folder has it now.
pub fn renumbered(scripts: Folder, past: History) -> List<(Change, Change)> {
  claim if result.is_empty() and past.unfinished is none { are_all_told_apart(scripts, past) }
  claim if is_untouched(scripts, past) { result.is_empty() }
  claim every (was, now) in result { is_renumbering(scripts, past, was, now) }

  var unpaired = displaced_by_checksum(scripts, past), pairs = List<(Change, Change)>()
  spec at_first = unpaired
  for _, now in scripts.changes {
    invariant if pairs.is_empty() { identical(unpaired, at_first) }
    invariant if at_first.is_empty() { pairs.is_empty() }
    invariant are_applied_by_checksum(unpaired, past)
    invariant every (was, paired) in pairs { is_renumbering(scripts, past, was, paired) }

    if now.span().is_consolidated() or past.has_any(now.numbers) { continue }
    edit same_text = unpaired.get(now.source.checksum) else continue
    at = same_text.find_last_where(applied => not applied.is_told_apart_from(now)) else continue
    pairs.push((same_text.remove(at).change, now))
  }

  pairs
}

// Each list has its lowest numbers last. A script that's being undone shows as half-finished.
fn displaced_by_checksum(scripts: Folder, past: History) -> Map<Text, List<Applied>> {
  claim every applied in past.applied {
    if past.unfinished is none and is_displaced(scripts, applied) {
      result.get(applied.change.source.checksum) is some(same_text) and same_text.has(applied)
    }
  }

  claim if is_untouched(scripts, past) { result.is_empty() }
  claim are_applied_by_checksum(result, past)

  past.applied
    .filter(applied => is_displaced(scripts, applied))
    .filter(
      applied => not (past.unfinished is some(:undo(span, _)) and span == applied.change.span())
    )
    .sorted_by(applied => -applied.change.span().first)
    .group_by(applied => copy applied.change.source.checksum)
}

// A script that took another applied one's number only looks edited. If `now` is such a script,
// this returns it as it was applied, so that it can keep its place in the order of undoing.
pub fn swapped_from(scripts: Folder, past: History, now: Change) -> Change? {
  claim if result is some(was) { was.source.checksum == now.source.checksum }

  edits = edits_in(scripts, past)
  replaced = (try edits.first_where(each => each.now == now)).was

  // If several had this text, one that closes a ring is the likeliest. So follow the text that had
  // this number to its new one, then the text that had that, and so on.
  var ousted: List<Change> = [replaced]
  var by_new_text = edits.group_by(each => copy each.now.source.checksum)
  while ousted.pop() is some(change) {
    for each in by_new_text.swap_remove(change.source.checksum) else [] {
      if each.was.source.checksum == now.source.checksum { return each.was }
      ousted.push(each.was)
    }
  }

  candidates = past.applied.filter(applied => may_have_become(scripts, applied, now))
  (try candidates.min_by(applied => applied.change.span().first)).change
}

// Returns the script that had this edited one's number, as it was applied and as the folder has it
// now, if that has to be resolved first. A swapped script never waits, or a ring would have no end.
pub fn awaited_by(scripts: Folder, past: History, edited: Change) -> (Change, Change)? {
  if swapped_from(scripts, past, edited) is not none { return none }
  applied = try past.applied.first_where(each => each.change.span() == edited.span())
  moved =
    try edits_in(scripts, past).first_where(each => may_have_become(scripts, applied, each.now))
  (applied.change, moved.now)
}

// An applied script, and the other text that its number now has.
data Edit { was: Change, now: Change }

fn edits_in(scripts: Folder, past: History) -> List<Edit> {
  past.applied.filter_map(applied => {
    found = try scripts.changes.get(applied.change.span())
    if found.source.checksum == applied.change.source.checksum { return none }
    Edit { was: applied.change, now: found }
  })
}

// Its file is gone, or has other text. A consolidated script that lists its number makes no
// difference, since that may have other work in its place.
fn has_left_its_place(scripts: Folder, applied: Applied) -> Bool {
  scripts.changes.get(applied.change.span())?.source.checksum != applied.change.source.checksum
}

// A new script with its text may be this one, renumbered. That's so even if its text is at a number
// that a swap gave it, until someone confirms that. A needless match here only asks a question, but
// a missed one would make a change twice.
fn is_displaced(scripts: Folder, applied: Applied) -> Bool {
  has_left_its_place(scripts, applied) or applied.is_unconfirmed
}

// The edited script `now` may be this one, after a swap. This is stricter than `is_displaced`,
// since nobody is asked about a swap. A script whose text is at its number keeps that number,
// confirmed or not, because another swap would change the order of undoing.
fn may_have_become(scripts: Folder, applied: Applied, now: Change) -> Bool {
  applied.change.source.checksum == now.source.checksum
    and has_left_its_place(scripts, applied)
    and not applied.is_told_apart_from(now)
}

// No new script could still be taken for a displaced one.
spec fn are_all_told_apart(scripts: Folder, past: History) -> Bool {
  every _, now in scripts.changes {
    if not now.span().is_consolidated() and not past.has_any(now.numbers) {
      every applied in past.applied {
        if is_displaced(scripts, applied)
            and applied.change.source.checksum == now.source.checksum {
          applied.is_told_apart_from(now)
        }
      }
    }
  }
}

spec fn are_applied_by_checksum(groups: Map<Text, List<Applied>>, past: History) -> Bool {
  every checksum, same_text in groups {
    every applied in same_text {
      past.applied.has(applied) and applied.change.source.checksum == checksum
    }
  }
}
