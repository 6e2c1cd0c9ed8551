// Turns a person's word about a blocking script into the event that records it.
import ./blocking
import ./folder { Change, Folder }
import ./history { Event, History }
import ./pairing { awaited_by, swapped_from }
import ./terms

// Whether the environment has all that the file does, or none of it.
pub type Verdict = done | not_done

pub type Unresolvable =
  | not_blocking(file: Text)
  | waits_for(file: Text)
  | waits_for_renumbered(file: Text, was: Text)

pub fn Unresolvable.message(self) -> Text {
  match self {
    :not_blocking(file) => "{file} isn't half-finished, edited or missing"
    :waits_for(file) => "resolve {file} first, since it's half-finished"
    :waits_for_renumbered(file, was) => "resolve {file} first, since it was applied as {was}"
  }
}

pub fn event_for(scripts: Folder, past: History, file: Str, verdict: Verdict) -> Event {
  // The event is the answer that was given, about the file that was named, and that file blocks.
  claim if succeeds {
    is_answer(result, verdict) and is_about(result, file, scripts, past)
  }

  // Another script's text is never accepted as a plain edit, which would undo it out of order.
  claim if succeeds and result is :edit_accepted(span, _) {
    not has_taken_number(scripts, past, scripts.changes[span])
  }

  found = blocking.blockers(scripts, past)
  blocker = found.first_where(each => each.file() == file) else fail Unresolvable.not_blocking(file)

  // How the unfinished step ended decides which scripts are applied, so it comes first.
  if past.unfinished is some(step) and blocker is not :half_finished(_) {
    fail Unresolvable.waits_for(step.source().file)
  }

  // An answer about an edited or missing script could forget the text that shows a renumbering.
  if found[0] is :renumbered(was, now) and blocker is not :renumbered(_, _) {
    fail Unresolvable.waits_for_renumbered(now.source.file, was.source.file)
  }

  // So could one about a script whose text has gone to a number that's in effect.
  if blocker is :edited(change) and awaited_by(scripts, past, change) is some((was, now)) {
    fail Unresolvable.waits_for_renumbered(now.source.file, was.source.file)
  }

  match (blocker, verdict) {
    (:half_finished(_), :done) => :marked_done
    (:half_finished(_), :not_done) => :marked_not_done
    (:renumbered(was, now), :done) => :renumbered(was, now)
    (:renumbered(was, now), :not_done) => :told_apart(was, now)
    (:edited(change), :done) => match swapped_from(scripts, past, change) {
      some(was) => :swapped(was, change)
      none => :edit_accepted(change.span(), change.source)
    }
    (:missing(change), :done) => :removal_accepted(change.span())
    (:edited(change) | :missing(change), :not_done) => :withdrawn(change.span())
  }
}

spec fn is_answer(event: Event, verdict: Verdict) -> Bool {
  match verdict {
    :done => event is :marked_done
      | :renumbered(_, _)
      | :swapped(_, _)
      | :edit_accepted(_, _)
      | :removal_accepted(_)
    :not_done => event is :marked_not_done | :told_apart(_, _) | :withdrawn(_)
  }
}

spec fn is_about(event: Event, file: Str, scripts: Folder, past: History) -> Bool {
  any blocker in blocking.blockers(scripts, past) {
    blocker.file() == file and match (event, blocker) {
      (:marked_done | :marked_not_done, :half_finished(_)) => true
      (:renumbered(was, now) | :told_apart(was, now), _) => blocker == :renumbered(was, now)
      (:swapped(was, now), :edited(change)) =>
        now == change and was.source.checksum == now.source.checksum
      (:edit_accepted(span, source), :edited(change)) =>
        span == change.span() and source == change.source
      (:removal_accepted(span), :missing(change)) => span == change.span()
      (:withdrawn(span), :edited(change) | :missing(change)) => span == change.span()
      else => false
    }
  }
}

// Its number was applied with other text, and its own is that of a script that has left its place.
spec fn has_taken_number(scripts: Folder, past: History, now: Change) -> Bool {
  (any applied in past.applied {
    applied.change.span() == now.span() and applied.change.source.checksum != now.source.checksum
  }) and any applied in past.applied { not terms.is_another_change(scripts, applied, now) }
}
