// A team renumbers, deletes and consolidates its scripts at random, and a person gives true answers
// about whatever blocks. This knows nothing of how a renumbering is noticed. It only watches what
// reaches the environment.
import ./blocking
import ./fixtures { folder_of }
import ./folder { Folder }
import ./history { History, Step }
import ./names { Span }
import ./plan { Scope }
import ./resolution { Verdict }
import ./undoing

// A script's name and text stay the same, whatever its number is.
type Script = a | b | c | d
type Slot = Int where 1 <= it <= 5

type Action =
  | give_number(Script, Slot)
  | delete(Script)
  | consolidate(last: Slot)
  | apply(last: Slot)
  | undo
  | resolve

type World {
  numbers: Map<Script, Slot> = Map(),
  consolidated_to: Slot = 1,  // Unless this is 1, a consolidated script lists the numbers up to it.
  environment: List<Script> = [],  // What it really has, in the order that it really ran.
  past: History = History.new(),
  answers_from_bottom: Bool = false,
}

fn World.folder(self) -> Folder {
  var entries = @numbers.map((script, number) => "{number}_{script.name}={script.name}")
    + @numbers.map((script, number) => "{number}_{script.name}.undo")
  if @consolidated_to > 1 {
    list = List.filled_by(@consolidated_to, at => "{at + 1}").join(" ")
    entries.push("1-{@consolidated_to}_all=runonce replaces: {list}")
  }

  folder_of(entries.map(entry => entry[..]))
}

fn script_in(file: Str) -> Script {
  name = file.trim_suffix(".undo").cut('_').1 else panic("each file has a number")
  Script.from_name(name) else panic("each file is named after its script")
}

fn World.free_slot(self) -> Slot {
  [1, 2, 3, 4, 5].first_where(slot => not @numbers.values().has(slot)) else panic("5 > 4")
}

// A script that had the number gets this one's in exchange, or else one that's free.
fn World.give_number(edit self, script: Script, number: Slot) {
  vacated: Slot = @numbers.get(script) else @free_slot()
  for other in @numbers.keys() {
    if @numbers[other] == number { @numbers[other] = vacated }
  }

  @numbers[script] = number
}

fn World.run(edit self, steps: [Step]) {
  fixtures.run_all(edit @past, steps)
  for step in steps {
    script = script_in(step.source().file)
    if step is :apply(_) {
      expect not @environment.has(script)
      @environment.push(script)
    } else {
      expect @environment.pop() == script
    }
  }
}

// Says whether the environment has all that a blocking file does, if one blocks. It starts at the
// top or the bottom of the list, and passes over any that has to wait.
fn World.answer(edit self) -> Bool {
  scripts = @folder()
  var files = blocking.blockers(scripts, @past).map(blocker => blocker.file())
  if @answers_from_bottom { files.reverse() }
  for file in files {
    verdict: Verdict = if @environment.has(script_in(file)) { :done } else { :not_done }
    event = resolution.event_for(scripts, @past, file, verdict) catch _ { continue }
    if event is :withdrawn(span) { @take_out_by_hand(span) }
    @past.record(event)
    return true
  }

  expect files == []
  false
}

// A new script may have the number of a deleted one, which then has to go. No other ever does.
fn World.take_out_by_hand(edit self, span: Span) {
  applied = @past.applied.first_where(each => each.change.span() == span) else panic("it blocked")
  script = script_in(applied.change.source.file)
  expect not @numbers.has(script)
  @environment.retain(other => other != script)
}

fn World.act(edit self, action: Action) {
  match action {
    :give_number(script, number) => @give_number(script, number)
    :delete(script) => _ = @numbers.swap_remove(script)
    :consolidate(last) => @consolidated_to = last
    :apply(last) => {
      steps = plan.forward(@folder(), @past, Scope { last, allows_late: true }).steps catch _ {
        return
      }

      // No text can show a renumbering where the consolidated script itself ran.
      if steps.any(step => step is :apply(change) and change.span().is_consolidated()) { return }
      @run(steps)
    }
    :undo => {
      steps = undoing.backward(@folder(), @past, :count(1)) catch _ { return }
      @run(steps)
    }
    :resolve => _ = @answer()
  }
}

fn World.apply_and_undo_all(edit self) {
  while @answer() {}
  if @consolidated_to > 1 { @act(:apply(5)) }

  // A deleted script can only be undone once it's back, and a consolidated one may be stranded.
  @act(:consolidate(1))
  for script in copy @environment {
    if not @numbers.has(script) { @give_number(script, @free_slot()) }
  }

  while @answer() {}
  @act(:apply(5))
  expect Set.of(@environment) == Set.of(@numbers.keys())
  for _ in 0..@numbers.size { @act(:undo) }
  expect @environment == []
}

test "renumbered scripts run exactly once, and are undone in reverse" (actions: List<Action>) {
  var world = World { answers_from_bottom: each(false, true) }
  for action in [Action.give_number(:a, 1), :give_number(:b, 2), :apply(5)] { world.act(action) }
  for action in actions { world.act(action) }
  world.apply_and_undo_all()
}

test "three applied scripts run once and are undone in reverse, however they're renumbered" {
  var world = World {}
  for at, script in [Script.a, :b, :c] { world.give_number(script, at + 1) }
  world.act(:apply(5))
  for script in [Script.a, :b, :c] { world.give_number(script, each(1..=5)) }

  // The numbers change again when only one answer has been given.
  world.act(:resolve)
  world.give_number(each(Script.all), each(1..=5))
  world.apply_and_undo_all()
}

test "scripts run once and are undone in reverse, however they're renumbered after a deletion" {
  var world = World { answers_from_bottom: each(false, true) }
  for at, script in [Script.a, :b, :c] { world.give_number(script, at + 1) }
  world.act(:apply(5))

  deleted = each(Script.a, :b, :c)
  world.act(:delete(deleted))
  world.act(:consolidate(each(1..=3)))
  for script in Script.all {
    if script != deleted { world.give_number(script, each(1..=5)) }
  }

  world.apply_and_undo_all()
}
