// What an environment has received, as told by the events in its journal.
import ./folder { Change, Numbers, Source, are_apart }
import ./names { Number, Span }

// An environment's name is also part of a file's name.
pub type Environment = Text where is_environment(it), "may have only letters, digits, - and _"

fn is_environment(name: Str) -> Bool {
  name.size > 0 and name.bytes.all(byte => byte.is_letter() or byte.is_digit() or byte is '-' | '_')
}

// One run of one script.
pub type Step = apply(Change) | undo(Span, Source) | repeat(Source)

pub fn Step.source(self) -> Source {
  match self {
    :apply(change) => change.source
    :undo(_, source) | :repeat(source) => source
  }
}

pub fn Step.action(self) -> Str {
  match self {
    :apply(_) => "apply"
    :undo(_, _) => "undo"
    :repeat(_) => "repeat"
  }
}

pub fn Step.text(self) -> Text { "{@action()} {@source().file}" }

pub type Event =
  | created                    // The first line of every journal.
  | started(Step)              // Saved before the runner starts.
  | finished                   // The runner succeeded.
  | failed(reason: Text)       // It didn't, so the step stays unfinished.
  | not_started(reason: Text)  // It couldn't be started, so nothing ran.
  | follows(Environment?)      // It has a new leader, or none.
  // The rest are a person's resolutions. The first two are about the unfinished step.
  | marked_done
  | marked_not_done
  | edit_accepted(Span, Source)
  | removal_accepted(Span)
  | withdrawn(Span)
  | renumbered(was: Change, now: Change)  // They're the same change.
  | told_apart(was: Change, now: Change)  // They only have the same text.
  | swapped(was: Change, now: Change)     // The same change, under a number that another had.

pub fn Event.text(self, environment: Str) -> Text {
  match self {
    :created => "created"
    :started(step) => step.text()
    :finished => "  finished"
    :failed(reason) => "  failed: {reason}"
    :not_started(reason) => "  didn't start: {reason}"
    :follows(some(leader)) => "{environment} follows {leader}"
    :follows(none) => "{environment} follows nothing"
    :marked_done => "  resolved as done"
    :marked_not_done => "  resolved as not done"
    :edit_accepted(_, source) => "accepted the edit of {source.file}"
    :removal_accepted(span) => "accepted the removal of script {span.text()}"
    :withdrawn(span) => "resolved script {span.text()} as not done"
    :renumbered(was, now) => "resolved {now.source.file} as the same change as {was.source.file}"
    :told_apart(was, now) =>
      "resolved {now.source.file} as a different change from {was.source.file}"
    :swapped(was, now) =>
      "accepted the edit of {now.source.file}, which was applied as {was.source.file}"
  }
}

// A script that's in effect, as it was when it ran or when its edit or new number was accepted.
pub data Applied {
  change: Change,
  may_be_missing: Bool = false,
  // It got its number in a swap, and counts as edited until resolved.
  is_unconfirmed: Bool = false,
  lookalikes: List<Change> = [],  // Someone has said that these are different changes.
}

pub fn Applied.is_told_apart_from(self, change: Change) -> Bool {
  @lookalikes.any(
    other => other.span() == change.span() and other.source.checksum == change.source.checksum
  )
}

fn Applied.accept(edit self, source: Source) {
  @change.source = source
  @may_be_missing = false
  @is_unconfirmed = false
}

// The script is watched afresh, under this name and text and these numbers.
spec fn Applied.accepted_as(self, source: Source, numbers: Numbers) -> Applied {
  Applied { change: Change { source, numbers }, lookalikes: @lookalikes }
}

spec fn Applied.moved_to(self, numbers: Numbers) -> Applied {
  Applied { ..self, change: Change { ..@change, numbers }, is_unconfirmed: true }
}

// The event can't follow the ones before it.
pub data Impossible {}

// The event has a script whose numbers repeat, are out of order or aren't those in its name.
pub data Misnumbered {}

pub type History {
  pub readonly applied: List<Applied> = [],        // In the order that they ran.
  pub readonly numbers: Set<Number> = Set(),       // The changes that those scripts made.
  pub readonly repeated: Map<Text, Text> = Map(),  // The checksum in effect for each repeat script.
  pub readonly unfinished: Step? = none,
  pub readonly leader: Environment? = none,
}
  // No change is ever in effect twice.
  claim every later in 0..@applied.size {
    every earlier in 0..later { are_apart(@applied[earlier].change, @applied[later].change) }
  }

  claim every applied in @applied {
    every number in applied.change.numbers { @numbers.has(number) }
  }
  claim every number in @numbers {
    any applied in @applied { applied.change.numbers.has(number) }
  }

  // A script only runs if it makes nothing that's there, or if it undoes the latest one.
  claim if @unfinished is some(:apply(change)) {
    every number in change.numbers { not @numbers.has(number) }
  }
  claim if @unfinished is some(:undo(span, _)) {
    @applied.last() is some(latest) and latest.change.span() == span
  }

pub fn History.new() -> History { History {} }

pub fn History.has_any(self, numbers: [Number]) -> Bool {
  numbers.any(number => @numbers.has(number))
}

pub fn History.highest_number(self) -> Number? { @numbers.keys().max() }

// Every event passes through here, both before it's saved and when it's read back. So neither a
// mistake in a plan nor a badly merged journal can get round `may_start`.
pub fn History.record(edit self, event: Event) {
  // Nothing starts while a step is unfinished.
  claim if succeeds and event is :started(step) { old @unfinished is none and @unfinished == step }

  // `applied` keeps the order in which scripts finished, and an undo takes off only its last.
  claim if succeeds and event is :finished | :marked_done {
    match old @unfinished {
      some(:apply(change)) => @applied == old @applied + [Applied { change }]
      some(:undo(_, _)) => @applied == (old @applied)[..(old @applied).size - 1]
      else => @applied == old @applied
    }
  }

  // Taking a script out, or accepting an edit or a removal, leaves the others as they were.
  claim if succeeds and event is :withdrawn(span) {
    any at, was in old @applied {
      was.change.span() == span and @applied == (old @applied).without(at)
    }
  }

  claim if succeeds and event is :edit_accepted(span, source) {
    any at, was in old @applied {
      was.change.span() == span
        and @applied == (old @applied).with_item_at(at, was.accepted_as(source, was.change.numbers))
    }
  }

  claim if succeeds and event is :removal_accepted(span) {
    any at, was in old @applied {
      was.change.span() == span
        and @applied == (old @applied).with_item_at(at, Applied { ..was, may_be_missing: true })
    }
  }

  // A new number leaves each text where it was in that order.
  claim if succeeds and event is :renumbered(_, _) | :told_apart(_, _) | :swapped(_, _) {
    @applied.size == (old @applied).size and every at in 0..@applied.size {
      @applied[at].change.source.checksum == (old @applied)[at].change.source.checksum
    }
  }

  // The script that had the old number gets the new one, and no other script changes.
  claim if succeeds and event is :renumbered(before, now) {
    any at, was in old @applied {
      was.change.span() == before.span()
        and @applied == (old @applied).with_item_at(at, was.accepted_as(now.source, now.numbers))
    }
  }

  // In a swap, the script that had the new number gets the old one, and still has to be resolved.
  claim if succeeds and event is :swapped(before, now) {
    any at, was in old @applied {
      was.change.span() == before.span() and any other_at, other in old @applied {
        other_at != at
          and other.change.span() == now.span()
          and @applied
            == (old @applied)
              .with_item_at(at, was.accepted_as(now.source, other.change.numbers))
              .with_item_at(other_at, other.moved_to(was.change.numbers))
      }
    }
  }

  // Calling two scripts different is only about that pair.
  claim if succeeds and event is :told_apart(before, now) {
    any at, was in old @applied {
      was.change.span() == before.span()
        and @applied[at].lookalikes == was.lookalikes + [now]
        and @applied
          == (old @applied).with_item_at(at, Applied { ..was, lookalikes: @applied[at].lookalikes })
    }
  }

  claim if event is :started(_) | :failed(_) | :not_started(_) | :marked_not_done {
    @applied == old @applied
  }

  claim if event is :failed(_) { @unfinished == old @unfinished }

  // The leader can be changed at any time, and that changes nothing else. No other event changes
  // it.
  claim if event is :follows(leader) {
    succeeds and identical(self, History { ..old self, leader })
  } else {
    @leader == old @leader
  }

  // A step stays unfinished until it ends or is resolved, and nothing else is resolved meanwhile.
  claim if succeeds and event is not :started(_) | :failed(_) | :follows(_) { @unfinished is none }
  claim if succeeds and event is not :follows(_) {
    (old @unfinished is not none)
      == (event is :finished | :failed(_) | :not_started(_) | :marked_done | :marked_not_done)
  }

  // A repeat script's checksum is forgotten as it starts, and recorded only once it's done.
  claim if succeeds and event is :started(:repeat(source)) {
    not @repeated.has(source.file) and @has_same_repeats(old self, but: source.file)
  }

  claim if succeeds and old @is_repeat_ended_by(event) and old @unfinished is some(step) {
    @repeated.get(step.source().file) == step.source().checksum
      and @has_same_repeats(old self, but: step.source().file)
  }

  // Taking any change out makes them all due. Nothing else does, not even a new number.
  claim if succeeds and @applied.size < (old @applied).size { @repeated.is_empty() }
  claim @repeated == old @repeated
    or @applied.size < (old @applied).size
    or event is :started(:repeat(_))
    or old @is_repeat_ended_by(event)

  claim if fails { identical(self, old self) }

  if not @is_well_numbered(event) { fail Misnumbered {} }

  match event {
    :created => fail Impossible {}
    :started(step) => {
      if not @may_start(step) { fail Impossible {} }
      @unfinished = step
      if step is :repeat(source) { @repeated.swap_remove(source.file) }
    }
    :finished | :marked_done => @finish()
    :failed(_) => if @unfinished is none { fail Impossible {} }
    :not_started(_) | :marked_not_done => if @unfinished.take() is none { fail Impossible {} }
    :follows(leader) => @leader = leader
    :edit_accepted(span, source) => {
      at = @position_to_resolve(span)
      @applied[at].accept(source)
    }
    :removal_accepted(span) => {
      at = @position_to_resolve(span)
      @applied[at].may_be_missing = true
    }
    :withdrawn(span) => @take_out(@position_to_resolve(span))
    :renumbered(was, now) => @renumber(@position_of_text(was, now), now)
    :told_apart(was, now) => {
      at = @position_of_text(was, now)
      @applied[at].lookalikes.push(now)
    }
    :swapped(was, now) => {
      at = @position_of_text(was, now)
      other = @position_to_resolve(now.span())
      if at == other { fail Impossible {} }
      @applied.edit_two(at, other, (one, another) => {
        swap(edit one.change.numbers, edit another.change.numbers)
        one.accept(now.source)
        another.is_unconfirmed = true
      })
    }
  }
}

spec fn History.is_repeat_ended_by(self, event: Event) -> Bool {
  @unfinished is some(:repeat(_)) and event is :finished | :marked_done
}

spec fn History.has_same_repeats(self, other: History, but: Text) -> Bool {
  every file: Text {
    file == but or @repeated.get(file) == other.repeated.get(file)
  }
}

fn History.is_well_numbered(self, event: Event) -> Bool {
  match event {
    :started(:apply(change)) => change.is_well_numbered()
    :started(:undo(span, source)) | :edit_accepted(span, source) =>
      names.span_of(source.file) == span
    // A swap leaves the other script with its old name and a new number, until that's resolved.
    :renumbered(was, now) | :told_apart(was, now) | :swapped(was, now) => now.is_well_numbered()
      and (was.is_well_numbered() or @applied.any(applied => applied.change == was))
    else => true
  }
}

fn History.position_to_resolve(self, span: Span) -> Size {
  if @unfinished is not none { fail Impossible {} }
  @applied.find_last_where(applied => applied.change.span() == span) else fail Impossible {}
}

// Finds `was`, which has to be in effect with the text of `now`.
fn History.position_of_text(self, was: Change, now: Change) -> Size {
  at = @position_to_resolve(was.span())
  if @applied[at].change.source.checksum != now.source.checksum { fail Impossible {} }
  at
}

fn History.take_out(edit self, at: Size) {
  proved require @unfinished is none
  claim @applied == (old @applied).without(at) and @repeated.is_empty()

  for number in @applied.remove(at).change.numbers { @numbers.swap_remove(number) }

  // What the repeat scripts built on that change may have gone with it.
  @repeated.clear()
}

fn History.renumber(edit self, at: Size, now: Change) {
  proved require @unfinished is none and at < @applied.size
  claim if succeeds {
    @applied
      == (old @applied).with_item_at(at, (old @applied)[at].accepted_as(now.source, now.numbers))
  } else {
    identical(self, old self)
  }

  if @has_any(now.numbers) { fail Impossible {} }

  // No other script has the old number, so freeing it takes nothing from them.
  prove every other in 0..@applied.size {
    if other != at {
      every number in @applied[other].change.numbers { not @applied[at].change.numbers.has(number) }
    }
  }

  for number in @applied[at].change.numbers { @numbers.swap_remove(number) }
  prove every other in 0..@applied.size {
    if other != at {
      every number in @applied[other].change.numbers { @numbers.has(number) }
    }
  }

  @numbers.extend(now.numbers)
  @applied[at].change.numbers = now.numbers
  @applied[at].accept(now.source)
}

fn History.may_start(self, step: Step) -> Bool {
  if @unfinished is not none { return false }
  match step {
    :apply(change) => not @has_any(change.numbers)
    :undo(span, _) => @applied.last() is some(latest) and latest.change.span() == span
    :repeat(_) => true
  }
}

fn History.finish(edit self) {
  step = @unfinished.take() else fail Impossible {}
  match step {
    :apply(change) => {
      @numbers.extend(change.numbers)
      @applied.push(Applied { change })
    }
    :undo(_, _) => @take_out(@applied.size - 1)
    :repeat(source) => @repeated[source.file] = source.checksum
  }
}
