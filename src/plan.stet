// Compares the folder with an environment's history, and decides what an `apply` runs.
import ./blocking { blockers, refuse_if_blocked }
import ./folder { Change, Folder, Source, are_apart, are_in_order }
import ./following { Leader }
import ./history { History, Step }
import ./names { Number }
import ./refusal { LateArrival, Refusal }
import ./terms {
  are_one_after_another, is_another_change, is_none_renumbered, is_planned, is_settled, is_tried,
  is_untouched,
}

// How far an `apply` may go.
pub data Scope { last: Number = Int.max_value(), allows_late: Bool = false }

// What an `apply` runs, and where a follower stops because its leader hasn't tried what comes next.
pub data Plan { steps: List<Step>, held_change: Number?, held_repeat: Source? }

pub fn forward(scripts: Folder, past: History, scope: Scope, leader: Leader? = none) -> Plan {
  claim if succeeds {
    is_settled(scripts, past) and is_none_renumbered(scripts, past)
  }

  claim if fails Refusal.blocked(_) { not is_untouched(scripts, past) }

  // No script runs where any of its changes was made, by an earlier run or earlier in this one.
  claim if succeeds {
    every step in result.steps {
      if step is :apply(change) {
        every applied in past.applied { are_apart(applied.change, change) }
      }
    }
  }

  claim if succeeds {
    every later in 0..result.steps.size {
      every earlier in 0..later {
        if result.steps[earlier] is :apply(one) and result.steps[later] is :apply(other) {
          are_apart(one, other)
        }
      }
    }
  }

  // A new number never makes an applied text run again.
  claim if succeeds {
    every step in result.steps {
      if step is :apply(change) and not change.span().is_consolidated() {
        every applied in past.applied { is_another_change(scripts, applied, change) }
      }
    }
  }

  // It only has the folder's changes up to the last one asked for, and repeat scripts that are due.
  claim if succeeds {
    every step in result.steps {
      match step {
        :apply(change) =>
          scripts.changes.get(change.span()) == change and change.span().last <= scope.last
        :repeat(source) =>
          scripts.repeats.has(source) and past.repeated.get(source.file) != source.checksum
        :undo(_, _) => false
      }
    }
  }

  // The changes are in the order of their numbers.
  claim if succeeds {
    every later in 0..result.steps.size {
      every earlier in 0..later {
        if result.steps[earlier] is :apply(one) and result.steps[later] is :apply(other) {
          one.span().first < other.span().first
        }
      }
    }
  }

  // Unless late arrivals are allowed, no change is made after a higher one, from an earlier run or
  // from this one.
  claim if succeeds and not scope.allows_late {
    every at, step in result.steps {
      if step is :apply(change) {
        every number in change.numbers {
          every made: Number {
            if past.numbers.has(made) or is_planned(made, result.steps[..at]) { made < number }
          }
        }
      }
    }
  }

  // No repeat script runs before a change, whether that's in this plan or left for later, unless
  // the leader lacks that change too.
  claim if succeeds {
    every at, step in result.steps {
      if step is :repeat(_) {
        every _, change in scripts.changes {
          every number in change.numbers {
            past.numbers.has(number)
              or is_planned(number, result.steps[..at])
              or leader is some(followed) and not followed.past.numbers.has(number)
          }
        }
      }
    }
  }

  // No change that was asked for is left out, unless the plan is held at it or before it.
  claim if succeeds {
    every _, change in scripts.changes {
      every number in change.numbers {
        if number <= scope.last {
          past.numbers.has(number)
            or is_planned(number, result.steps)
            or result.held_change is some(held) and held <= number
        }
      }
    }
  }

  // A full run that isn't held has each repeat script whose text isn't the one in effect.
  claim if succeeds
      and scope.last == Int.max_value()
      and result.held_change is none
      and result.held_repeat is none {
    every source in scripts.repeats {
      if past.repeated.get(source.file) != source.checksum { result.steps.has(:repeat(source)) }
    }
  }

  // Only a follower is ever held.
  claim if succeeds and leader is none { result.held_change is none and result.held_repeat is none }

  // A follower only runs what its leader has tried, and nothing while a script blocks that leader.
  claim if succeeds and leader is some(followed) {
    every step in result.steps { is_tried(step, followed.past) }
  }

  claim if succeeds and leader is some(followed) {
    is_settled(scripts, followed.past) and is_none_renumbered(scripts, followed.past)
  }

  claim if leader is some(followed) and is_untouched(scripts, followed.past) {
    not (fails Refusal.leader_blocked(_, _)) and not (fails Refusal.leader_running(_, _))
  }

  // It's held at the first change asked for that the leader lacks too, and later ones wait.
  claim if succeeds and leader is some(followed) and result.held_change is some(held) {
    scripts.outermost.has(held)
      and held <= scope.last
      and not past.numbers.has(held)
      and not followed.past.numbers.has(held)
  }

  claim if succeeds and leader is some(followed) {
    every number, _ in scripts.outermost {
      if number <= scope.last
          and not past.numbers.has(number)
          and not followed.past.numbers.has(number) {
        result.held_change is some(held) and held <= number
      }
    }
  }

  claim if succeeds and result.held_change is some(held) {
    every step in result.steps {
      if step is :apply(change) { change.span().last < held }
    }
  }

  // It's only held at a repeat script that's due and isn't tried.
  claim if succeeds and leader is some(followed) and result.held_repeat is some(source) {
    scripts.repeats.has(source)
      and past.repeated.get(source.file) != source.checksum
      and not is_tried(:repeat(source), followed.past)
  }

  // Once it has its leader's changes, it runs each due repeat script, or is held at one.
  claim if succeeds and leader is some(followed) and result.held_repeat is none {
    if every number, _ in scripts.outermost {
      if followed.past.numbers.has(number) {
        past.numbers.has(number) or is_planned(number, result.steps)
      }
    } {
      every source in scripts.repeats {
        if past.repeated.get(source.file) != source.checksum { result.steps.has(:repeat(source)) }
      }
    }
  }

  refuse_if_blocked(scripts, past)
  if leader is some(followed) { refuse_if_untrusted(scripts, followed) }

  held_change = first_held(scripts, past, scope.last, leader)
  last = if held_change is some(held) { held - 1 } else { scope.last }
  changes = pending_changes(scripts, past, last, leader)
  left = lacking(scripts, past, changes)
  unmade = left.filter(number => number <= last)
  match leader {
    some(followed) => refuse_if_untried(followed, unmade)
    none => refuse_if_stranded(scripts, unmade)
  }

  if not scope.allows_late {
    refuse_if_late(changes, past)

    // That only compared the scripts' ranges. They share no change, so it holds strictly for each.
    prove every at, change in changes {
      every number in change.numbers {
        (every made in past.numbers { made < number }) and every earlier in 0..at {
          every made in changes[earlier].numbers { made < number }
        }
      }
    }
  }

  // Repeat scripts are written for the latest state, so they wait until no change remains. For a
  // follower, that's the state in which its leader tried them.
  has_caught_up = left.all(number => is_lacking_in(leader, number))
  due = scripts.repeats.filter(source => has_caught_up and is_due(source, past))
  stop = due.find_where(
    source => leader is some(followed) and not followed.has_tried_repeat(source)
  ) else due.size

  steps = changes.map(change => Step.apply(change)) + due[..stop].map(source => Step.repeat(source))
  prove every number in left { not is_planned(number, steps) }
  Plan { steps, held_change, held_repeat: due.get(stop) }
}

// What a leader has tried is in doubt while a script blocks it or is running there.
fn refuse_if_untrusted(scripts: Folder, leader: Leader) {
  claim if succeeds {
    is_settled(scripts, leader.past) and is_none_renumbered(scripts, leader.past)
  }

  claim if is_untouched(scripts, leader.past) { succeeds }

  if leader.is_in_use and leader.past.unfinished is some(step) {
    fail Refusal.leader_running(leader.environment, step.source().file)
  }

  found = blockers(scripts, leader.past)
  if not found.is_empty() { fail Refusal.leader_blocked(leader.environment, found) }
}

// Returns the first change up to `last` that both the follower and its leader lack.
fn first_held(scripts: Folder, past: History, last: Number, leader: Leader?) -> Number? {
  scripts.outermost.keys()
    .filter(
      number => is_lacking_in(leader, number) and number <= last and not past.numbers.has(number)
    )
    .min()
}

fn is_lacking_in(leader: Leader?, number: Number) -> Bool {
  leader is some(followed) and not followed.past.numbers.has(number)
}

// Returns the scripts that bring the environment up to change `last`, in order. A consolidated
// script comes before its originals, so it's chosen in their place wherever it can be.
// A follower only chooses among those that its leader has tried.
pub fn pending_changes(
  scripts: Folder,
  past: History,
  last: Int,
  leader: Leader? = none,
) -> List<Change> {
  claim every change in result {
    any _, each in scripts.changes { each == change }
  }

  claim every change in result { change.span().last <= last }
  claim are_in_order(result)
  claim if leader is some(followed) {
    every change in result { followed.has_tried(change) }
  }

  claim every change in result {
    every number in change.numbers { not past.numbers.has(number) }
  }

  claim every later in 0..result.size {
    every earlier in 0..later { are_apart(result[earlier], result[later]) }
  }

  var chosen = List<Change>(), made = copy past.numbers
  for _, change in scripts.changes {
    invariant every number in past.numbers { made.has(number) }
    invariant every each in chosen {
      every number in each.numbers { made.has(number) and not past.numbers.has(number) }
    }

    if leader is some(followed) and not followed.has_tried(change) { continue }
    if change.span().last <= last and not change.numbers.any(number => made.has(number)) {
      made.extend(change.numbers)
      chosen.push(change)
    }
  }

  chosen
}

// Returns the changes that the environment would still lack after these scripts.
pub fn lacking(scripts: Folder, past: History, chosen: [Change]) -> List<Number> {
  claim every number, _ in scripts.outermost {
    result.has(number)
      or past.numbers.has(number)
      or any change in chosen { change.numbers.has(number) }
  }

  claim every number in result {
    scripts.outermost.has(number)
      and not past.numbers.has(number)
      and every change in chosen { not change.numbers.has(number) }
  }

  planned = Set.of(chosen.flat_map(change => change.numbers))
  scripts.outermost.keys()
    .filter(number => not past.numbers.has(number) and not planned.has(number))
}

// The leader has these changes, but not from any script that may run here.
fn refuse_if_untried(leader: Leader, numbers: [Number]) {
  if not numbers.is_empty() { fail Refusal.untried(leader.environment, numbers.sorted()) }
}

// These changes are wanted, but the only scripts that make them would also make others.
fn refuse_if_stranded(scripts: Folder, numbers: [Number]) {
  claim succeeds == numbers.is_empty()

  span = scripts.outermost[numbers.first() else return]
  missing = numbers.filter(number => scripts.outermost[number] == span)
  fail Refusal.stranded(scripts.changes[span].source.file, missing)
}

fn refuse_if_late(changes: [Change], past: History) {
  claim if succeeds {
    every change in changes {
      every number in past.numbers { number <= change.span().first }
    }
  }

  claim if succeeds { are_one_after_another(changes) }

  highest = past.highest_number()
  late = changes.filter(change => is_late(change, highest))
  arrivals = late.map(change => LateArrival { file: change.source.file }) + unlisted_in(changes)
  if not arrivals.is_empty() { fail Refusal.late(arrivals) }
}

// `highest_before` is a number that's made before this script, by an earlier run or by this plan.
pub fn is_late(change: Change, highest_before: Number?) -> Bool {
  highest_before is some(highest) and change.span().first < highest
}

// Returns the scripts that would run after one that reaches a higher number. They run in order of
// their first numbers, so that one is always consolidated.
fn unlisted_in(changes: [Change]) -> List<LateArrival> {
  claim if result.is_empty() { are_one_after_another(changes) }

  var found = List<LateArrival>(), furthest: Size = 0
  for at in 1..changes.size {
    (change, earlier) = (changes[at], changes[furthest])
    if is_late(change, earlier.span().last) {
      found.push(LateArrival { file: change.source.file, unlisted_by: earlier.source.file })
    }

    if change.span().last > earlier.span().last { furthest = at }
  }

  found
}

pub fn is_due(source: Source, past: History) -> Bool {
  past.repeated.get(source.file) != source.checksum
}
