// What each command does.
import io
import printf
import ./blocking
import ./comparison { Column }
import ./execute
import ./folder { Folder }
import ./following { Leader }
import ./history { Environment, Event, History, Step }
import ./journal
import ./names { Number }
import ./plan { Plan, Scope }
import ./refusal { Refusal }
import ./resolution { Verdict }
import ./runner { Runner }
import ./scripts
import ./undoing { Depth }

pub fn list(script_folder: Path) {
  folder = scripts.load(script_folder)
  for span, change in folder.changes {
    say(change.source.file)
    if folder.undos.get(span) is some(source) { say("  {source.file}") }
  }

  for source in folder.repeats { say(source.file) }
}

pub fn init(journals: Path, environment: Environment) {
  journal.create(journals, environment)
  say("created a journal for {environment}")
}

pub fn show_plan(
  script_folder: Path,
  journals: Path,
  environment: Environment,
  scope: Scope,
  is_ahead: Bool,
) {
  past = settled_history(journals, environment)
  (planned, leader) = make_plan(script_folder, journals, past, scope, is_ahead)
  show_steps(planned.steps)
  show_holds(planned, leader)
}

pub fn apply(
  script_folder: Path,
  journals: Path,
  environment: Environment,
  scope: Scope,
  is_ahead: Bool,
  runner: Runner,
) {
  // What's carried out is the plan for this scope, this folder and the journal that's held open,
  // and for the leader that this journal names.
  claim before execute.run_all(log, steps, _, _) {
    any plan.forward(folder, past, asked, leader) returned planned {
      planned.steps == steps
        and asked == scope
        and if is_ahead { leader is none } else { is_leader_of(past, leader) }
        and is_read_from(folder, script_folder)
        and identical(past, log.past)
    }
  }

  claim before execute.run_all(log, _, from, program) {
    log.environment == environment and identical(from, script_folder) and identical(program, runner)
  }

  claim before scripts.load(_) { journal.open returned _ }
  claim execute.run_all.calls.size <= 1
  claim if succeeds { execute.run_all returned _ }

  // It reads the leader once, after its own turn has come, and never waits for it or opens it to
  // write.
  claim journal.load.calls.size <= 1
  claim before journal.load(from, _, wait) {
    journal.open returned _ and identical(from, journals) and wait == 0s
  }

  claim before journal.open(_, opened) { opened == environment }

  // It doesn't succeed without saying where it was held.
  claim if succeeds {
    after plan.forward(_, _, _, leader) returned planned {
      if leader is some(followed) { has_said_holds(planned, followed.environment) }
    }
  }

  var log = journal.open(journals, environment)
  (planned, leader) = make_plan(script_folder, journals, log.past, scope, is_ahead)
  say_if_nothing_to_do(planned.steps)
  execute.run_all(edit log, planned.steps, script_folder, runner)
  show_holds(planned, leader)
}

pub fn show_undo(script_folder: Path, journals: Path, environment: Environment, depth: Depth) {
  past = settled_history(journals, environment)
  show_steps(undoing.backward(scripts.load(script_folder), past, depth))
}

pub fn undo(
  script_folder: Path,
  journals: Path,
  environment: Environment,
  depth: Depth,
  runner: Runner,
) {
  // These are the claims of `apply`, for the plan that undoes.
  claim before execute.run_all(log, steps, _, _) {
    any undoing.backward(folder, past, asked) returned planned {
      planned == steps
        and asked == depth
        and is_read_from(folder, script_folder)
        and identical(past, log.past)
    }
  }

  claim before execute.run_all(log, _, from, program) {
    log.environment == environment and identical(from, script_folder) and identical(program, runner)
  }

  claim before scripts.load(_) { journal.open returned _ }
  claim execute.run_all.calls.size <= 1
  claim if succeeds { execute.run_all returned _ }

  // A refusal runs and records nothing.
  claim if fails Refusal(_) {
    Runner.run never called and journal.Journal.record never called
  }

  var log = journal.open(journals, environment)
  undo_in(edit log, script_folder, depth, runner)
}

// This is apart from `undo` for the sake of its claim, which compares the history before and after.
// A claim can only do that for a parameter, and in `undo` the journal is a local.
fn undo_in(edit log: journal.Journal, script_folder: Path, depth: Depth, runner: Runner) {
  // After going back to a change, none above it is in effect, and all the others still are.
  claim if succeeds and depth is :to(last) {
    every number: Number {
      log.past.numbers.has(number) == ((old log.past).numbers.has(number) and number <= last)
    }
  }

  steps = undoing.backward(scripts.load(script_folder), log.past, depth)
  say_if_nothing_to_do(steps)
  execute.run_all(edit log, steps, script_folder, runner)
}

pub fn resolve(
  script_folder: Path,
  journals: Path,
  environment: Environment,
  file: Str,
  verdict: Verdict,
) {
  // It records the one event for this answer, and runs nothing.
  claim before journal.Journal.record(log, event) {
    any resolution.event_for(folder, past, named, given) returned answer {
      answer == event
        and named == file
        and given == verdict
        and is_read_from(folder, script_folder)
        and identical(past, log.past)
    }
  }

  claim before journal.Journal.record(log, _) { log.environment == environment }
  claim before scripts.load(_) { journal.open returned _ }
  claim journal.Journal.record.calls.size <= 1
  claim if succeeds { journal.Journal.record returned _ }
  claim never uses programs

  var log = journal.open(journals, environment)
  folder = scripts.load(script_folder)
  log.record(resolution.event_for(folder, log.past, file, verdict))
  say("resolved {file}")
  for blocker in blocking.blockers(folder, log.past) { say("still blocked: {blocker.message()}") }
}

// Gives the environment this leader in place of any other, or none.
pub fn follow(journals: Path, environment: Environment, leader: Environment?) {
  // It records just that, in the follower's journal, and runs nothing.
  claim before journal.Journal.record(log, event) {
    log.environment == environment and event == :follows(leader)
  }

  claim journal.Journal.record.calls.size <= 1
  claim if succeeds { journal.Journal.record returned _ }
  claim never uses programs

  // A mistyped leader is refused now, and not at the next `apply`.
  if leader is some(name) { _ = journal.load(journals, name, wait: 0s) }

  var log = journal.open(journals, environment)
  event = Event.follows(leader)
  log.record(event)
  say(event.text(environment))
}

pub fn show_history(journals: Path, environment: Environment) {
  for entry in journal.load(journals, environment, wait: 0s).contents.entries {
    say("{entry.at}  {entry.event.text(environment)}")
  }
}

pub fn show_status(script_folder: Path, journals: Path, named: [Environment]) {
  environments = if named.is_empty() { journal.environments(journals) } else { copy named }
  columns = environments.map(environment => {
    snapshot = journal.load(journals, environment, wait: 0s)
    Column { environment, past: snapshot.contents.past, is_in_use: snapshot.is_in_use }
  })

  io.write_stdout(comparison.render(scripts.load(script_folder), columns))
}

// Waits for any run to end, since its current script would look half-finished.
fn settled_history(journals: Path, environment: Environment) -> History {
  journal.load(journals, environment, wait: forever).contents.past
}

// Returns the plan that `plan` shows and `apply` runs, and any leader that it went by.
fn make_plan(
  script_folder: Path,
  journals: Path,
  past: History,
  scope: Scope,
  is_ahead: Bool,
) -> (Plan, Leader?) {
  folder = scripts.load(script_folder)
  leader = if is_ahead { none } else { read_leader(journals, folder, past) }
  (plan.forward(folder, past, scope, leader), leader)
}

// It never waits for the leader and keeps no lock on it, since that may be following this one.
fn read_leader(journals: Path, folder: Folder, past: History) -> Leader? {
  environment = try past.leader

  // The follower's own blocking scripts come first, even if the leader's journal can't be read.
  blocking.refuse_if_blocked(folder, past)
  snapshot = journal.load(journals, environment, wait: 0s)
  Leader(environment, snapshot.contents.past, snapshot.is_in_use)
}

fn show_holds(planned: Plan, leader: Leader?) {
  name = (leader else return).environment
  if planned.held_change is some(number) { say("held change {number}: not tried in {name}") }
  if planned.held_repeat is some(source) { say("held {source.file}: not tried in {name}") }
}

fn show_steps(steps: [Step]) {
  say_if_nothing_to_do(steps)
  for step in steps { say(step.text()) }
}

fn say_if_nothing_to_do(steps: [Step]) {
  if steps.is_empty() { say("nothing to do") }
}

// File names and journals come from other people, so their control characters aren't printed.
fn say(line: Str) { Console.print(printf.replace_control_chars(line)) }

spec fn is_read_from(folder: Folder, script_folder: Path) -> Bool {
  last scripts.load(from) returned loaded
    and identical(from, script_folder)
    and identical(loaded, folder)
}

// This is what was last read from the journal of the leader that `past` names, or none if it has
// none.
spec fn is_leader_of(past: History, leader: Leader?) -> Bool {
  if leader is some(followed) {
    past.leader == followed.environment
      and last journal.load(_, environment, _) returned snapshot
      and environment == followed.environment
      and identical(snapshot.contents.past, followed.past)
  } else {
    past.leader is none
  }
}

spec fn has_said_holds(planned: Plan, leader: Str) -> Bool {
  (if planned.held_change is some(number) {
    say("held change {number}: not tried in {leader}") called
  })
    and (if planned.held_repeat is some(source) {
      say("held {source.file}: not tried in {leader}") called
    })
}
