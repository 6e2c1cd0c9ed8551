// Compares the plans and the table with a slow, plain model of the rules, while a team edits its
// folder and changes an environment at random. The model calls none of the program's code.
import ./blocking
import ./comparison { Column }
import ./fixtures { folder_of }
import ./following { Leader }
import ./history { History, Step }
import ./plan { Scope }
import ./resolution
import ./undoing

// Larger scripts come first. Neither consolidated script stands in for change 3.
table Script | file: Str   | makes: [Int] {
  large      | "1-4_large" | [1, 2, 4]
  small      | "1-2_small" | [1, 2]
  one        | "1_a"       | [1]
  two        | "2_b"       | [2]
  three      | "3_c"       | [3]
  four       | "4_d"       | [4]
  five       | "5_e"       | [5]
}

type Small = Int where 1 <= it <= 5
type Target = Int where 0 <= it <= 5

type Action =
  | add_or_delete(Script)
  | revise(Script)
  | revise_views
  | apply(last: Small, allows_late: Bool, fails_at: Small?)
  | undo(count: Small, fails_at: Small?)
  | undo_to(last: Target, fails_at: Small?)
  | resolve(is_done: Bool)

type Run = change(Script, revision: Int) | undo(Script) | views(revision: Int)

fn Run.file(self) -> Text {
  match self {
    :change(script, _) => script.file
    :undo(script) => "{script.file}.undo"
    :views(_) => "views.repeat"
  }
}

data Ran {
  script: Script,
  file: Text,  // Halfway through a swap, this is still the name that it ran under.
  revision: Int,
  is_excused: Bool = false,
  is_unconfirmed: Bool = false,
  differs_from: List<(Script, Int)> = [],
}

// `present` has the revision of each script in the folder. Each comes with an undo script. Those
// that aren't consolidated have the same text if they have the same revision.
type Model {
  present: Map<Script, Int>,
  views: Int = 0,
  stack: List<Ran> = [],
  views_ran: Int? = none,
  stuck: Run? = none,
}

fn Model.entries(self) -> List<Text> {
  var entries: List<Text> = ["views.repeat={@views}"]
  for script, revision in @present {
    list = script.makes.map(number => "{number}").join(" ")
    header = if script.makes.size > 1 { "runonce replaces: {list}" } else { "" }
    entries.append(["{script.file}={revision}\n{header}", "{script.file}.undo"])
  }

  entries
}

fn Model.made(self) -> List<Int> { @stack.flat_map(ran => copy ran.script.makes) }

fn Model.has_drifted(self, ran: Ran) -> Bool {
  if @present.get(ran.script) is some(revision) {
    return revision != ran.revision or ran.is_unconfirmed
  }

  is_replaced = @present.keys().any(other => ran.script.makes.all(n => other.makes.has(n)))
  not is_replaced and not ran.is_excused
}

fn Model.first_drifted(self) -> Int? { @stack.find_where(ran => @has_drifted(ran)) }

// Returns each renumbered script, lowest first, with the place in the stack of the one that it's
// taken for.
fn Model.renumbered(self) -> List<(Script, Int)> {
  var pairs = List<(Script, Int)>()
  singles = Script.all.filter(script => script.makes.size == 1)
  for script in singles {
    revision = @present.get(script) else continue
    if @made().has(script.makes[0]) { continue }
    for earlier in singles {
      at = @stack.find_where(ran => ran.script == earlier and ran.revision == revision)
        else continue
      ran = @stack[at]
      has_left = @has_drifted(ran) or not @present.has(earlier)
      is_taken = pairs.any(pair => pair.1 == at) or @stuck == :undo(earlier)
      if has_left and not is_taken and not ran.differs_from.has((script, revision)) {
        pairs.push((script, at))
        break
      }
    }
  }

  pairs
}

fn Model.is_blocked(self) -> Bool {
  @stuck is not none or not @renumbered().is_empty() or @first_drifted() is not none
}

// Returns none for a refusal.
fn Model.apply(self, last: Int, allows_late: Bool) -> List<Run>? {
  if @is_blocked() { return none }

  var runs = List<Run>(), made = @made(), is_complete = true
  for number in 1..=5 {
    makers = Script.all.filter(script => @present.has(script) and script.makes.has(number))
    if made.has(number) or makers.is_empty() { continue }
    if number > last {
      is_complete = false
      continue
    }

    if not allows_late and made.any(earlier => earlier > number) { return none }
    script = try makers.first_where(maker => maker.makes.all(n => n <= last and not made.has(n)))
    runs.push(:change(script, @present[script]))
    made.extend(script.makes)
  }

  if is_complete and @views_ran != @views { runs.push(:views(@views)) }
  runs
}

data Followed { runs: List<Run> = [], held_change: Int? = none, holds_views: Bool = false }

// The same as `apply`, for an environment that follows `leader`.
fn Model.follow(self, leader: Model, last: Int, allows_late: Bool) -> Followed? {
  if @is_blocked() or leader.is_blocked() { return none }

  var followed = Followed {}, made = @made(), wanted = List<Int>()
  in_folder = [1, 2, 3, 4, 5].filter(n => @present.keys().any(script => script.makes.has(n)))
  for number in in_folder {
    if made.has(number) or number > last { continue }
    if not leader.made().has(number) {
      followed.held_change = number
      break
    }

    wanted.push(number)
  }

  tried = Script.all.filter(
    script => leader.stack.any(ran => ran.script == script and @present.get(script) == ran.revision)
  )

  for number in wanted {
    if made.has(number) { continue }
    if not allows_late and made.any(earlier => earlier > number) { return none }
    script = try tried.first_where(
      maker => maker.makes.has(number) and maker.makes.all(n => wanted.has(n) and not made.has(n))
    )

    followed.runs.push(:change(script, @present[script]))
    made.extend(script.makes)
  }

  if @views_ran != @views and in_folder.all(n => made.has(n) or not leader.made().has(n)) {
    if leader.views_ran == @views {
      followed.runs.push(:views(@views))
    } else {
      followed.holds_views = true
    }
  }

  followed
}

fn Model.undo(self, count: Int) -> List<Run>? {
  latest = @stack.reversed()
  if @is_blocked() or count > latest.size { return none }
  if latest[..count].any(ran => not @present.has(ran.script)) { return none }
  latest[..count].map(ran => Run.undo(ran.script))
}

// Takes off the latest script until nothing above `last` is left, and then sees what else was lost.
fn Model.undo_to(self, last: Int) -> List<Run>? {
  var rest = copy self
  while rest.made().any(number => number > last) { rest.remove(rest.stack.size - 1) }
  if rest.made() != @made().filter(number => number <= last) { return none }
  @undo(@stack.size - rest.stack.size)
}

fn Model.finish(edit self, run: Run) {
  match run {
    :change(script, revision) => @stack.push(Ran { script, file: script.file, revision })
    :undo(_) => @remove(@stack.size - 1)
    :views(revision) => @views_ran = revision
  }
}

fn Model.remove(edit self, at: Int) {
  _ = @stack.remove(at)
  @views_ran = none
}

// The script at `from` has left its place, and its text has replaced that of the one at `to`.
fn Model.has_moved(self, from: Int, to: Int) -> Bool {
  (ran, replaced) = (@stack[from], @stack[to])
  ran.script.makes.size == 1
    and replaced.script.makes.size == 1
    and ran.revision != replaced.revision
    and @present.get(replaced.script) == ran.revision
    and @present.get(ran.script) != ran.revision
    and not ran.differs_from.has((replaced.script, ran.revision))
}

fn Model.places(self) -> List<Int> {
  List.filled_by(@stack.size, at => at).sorted_by(at => @stack[at].script.makes[0])
}

fn Model.swap_partner(self, at: Int) -> Int? {
  @ring_partner(at) else @places().first_where(from => @has_moved(from, at))
}

// With only two texts, a ring is a pair.
fn Model.ring_partner(self, at: Int) -> Int? {
  one = @stack[at]
  @stack.find_where(
    other => one.script.makes.size == 1
      and other.script.makes.size == 1
      and one.revision != other.revision
      and @present.get(one.script) == other.revision
      and @present.get(other.script) == one.revision
  )
}

// Resolves the first blocking script, and returns its name.
fn Model.resolve(edit self, is_done: Bool) -> Text? {
  if @stuck.take() is some(run) {
    if is_done { @finish(run) } else if run is :views(_) { @views_ran = none }
    return run.file()
  }

  if @renumbered().first() is some((renumbered, place)) {
    edit ran = @stack[place]
    if is_done {
      ran.script = renumbered
      ran.file = renumbered.file
      ran.is_unconfirmed = false
      ran.is_excused = false
    } else {
      ran.differs_from.push((renumbered, ran.revision))
    }

    return renumbered.file
  }

  var at = try @first_drifted()
  if @present.has(@stack[at].script) and @swap_partner(at) is none {
    at = @places().first_where(to => @has_moved(at, to)) else at
  }

  script = @stack[at].script
  file: Text = if @present.has(script) { script.file } else { @stack[at].file }
  if not is_done {
    @remove(at)
  } else if @present.get(script) is some(revision) {
    if @swap_partner(at) is some(partner) {
      @stack[at].script = @stack[partner].script
      @stack[at].is_unconfirmed = true
      at = partner
    }

    @stack[at] = Ran {
      ..@stack[at],
      script,
      file,
      revision,
      is_excused: false,
      is_unconfirmed: false,
    }
  } else {
    @stack[at].is_excused = true
  }

  file
}

// The scripts that a full run would take if nothing stopped it.
fn Model.remaining(self) -> List<Script> {
  var chosen = List<Script>(), made = @made()
  for script in Script.all {
    if @present.has(script) and script.makes.all(number => not made.has(number)) {
      chosen.push(script)
      made.extend(script.makes)
    }
  }

  chosen
}

fn Model.is_stranded(self, script: Script) -> Bool {
  reachable = @made() + @remaining().flat_map(other => copy other.makes)
  script.makes.any(
    number => not reachable.has(number)
      and Script.all.first_where(maker => @present.has(maker) and maker.makes.has(number)) == script
  )
}

fn Model.is_stuck_on(self, script: Script) -> Bool {
  @stuck is some(:change(stuck, _) | :undo(stuck)) and stuck == script
}

fn Model.cell(self, script: Script) -> Str {
  if @is_stuck_on(script) { return "half-finished" }
  if @renumbered().any(pair => pair.0 == script) { return "renumbered" }
  if @stack.first_where(ran => ran.script == script) is some(ran) {
    if @present.has(script) {
      return if @has_drifted(ran) { "edited" } else { "applied" }
    }

    if @has_drifted(ran) { return "missing" }
    return if ran.is_excused { "removed" } else { "applied" }
  }

  made = @made()
  if @remaining().has(script) {
    return if made.any(number => number > script.makes[0]) { "late" } else { "pending" }
  }

  if @is_stranded(script) { return "stranded" }
  if script.makes.all(number => made.has(number)) { return "covered" }
  if script.makes.any(number => made.has(number)) { "partial" } else { "-" }
}

fn Model.views_cell(self) -> Str {
  if @stuck is some(:views(_)) { return "half-finished" }
  if @views_ran is none { "pending" } else if @views_ran == @views { "applied" } else { "changed" }
}

// The state is what a full `apply` would do: refuse, run something or run nothing.
fn Model.state(self) -> Str {
  runs = @apply(5, allows_late: true) else return "blocked"
  if runs.is_empty() { "up to date" } else { "behind" }
}

// The lines of the table, with one space between words.
fn Model.table_lines(self) -> List<Text> {
  var lines: List<Text> = ["script staging"]
  for script in [Script.one, :two, :small, :three, :four, :large, :five] {
    if @present.has(script) or (@is_stuck_on(script) and @stuck is not some(:undo(_))) {
      lines.push("{script.file} {@cell(script)}")
    } else if @stack.first_where(ran => ran.script == script) is some(ran) {
      lines.push("{ran.file} {@cell(script)}")
    }
  }

  wanted = Set.of(@present.keys().flat_map(script => copy script.makes))
  made = @made().count(number => wanted.has(number))
  lines + [
    "views.repeat {@views_cell()}",
    "",
    "changes made {made} of {wanted.size}",
    "state {@state()}",
  ]
}

fn compare_tables(model: Model, past: History) {
  scripts = folder_of(model.entries().map(entry => entry[..]))
  text = comparison.render(scripts, [Column { environment: "staging", past, is_in_use: false }])
  expect text.lines().map(line => line.words().list().join(" ")) == model.table_lines()
}

fn run_both(
  edit model: Model,
  edit past: History,
  runs: List<Run>?,
  steps: List<Step>?,
  fails_at: Small?,
) {
  expect steps.map(all => all.map(step => step.source().file))
    == runs.map(all => all.map(run => run.file()))
  (some(planned), some(expected)) = (steps, runs) else return
  for at, step in planned {
    past.record(:started(step))
    if fails_at == at + 1 {
      model.stuck = expected[at]
      return
    }

    past.record(:finished)
    model.finish(expected[at])
  }
}

fn act(edit model: Model, edit past: History, action: Action) {
  scripts = folder_of(model.entries().map(entry => entry[..]))
  match action {
    :add_or_delete(script) => if model.present.swap_remove(script) is none {
      model.present[script] = 0
    }
    :revise(script) => if edit model.present.get(script) is some(revision) {
      revision = 1 - revision
    }
    :revise_views => model.views = 1 - model.views
    :apply(last, allows_late, fails_at) => {
      steps: List<Step>? = plan.forward(scripts, past, Scope { last, allows_late }).steps catch _ {
        none
      }

      runs = model.apply(last, allows_late)
      run_both(edit model, edit past, runs, steps, fails_at)
    }
    :undo(count, fails_at) => {
      steps: List<Step>? = undoing.backward(scripts, past, :count(count)) catch _ { none }
      runs = model.undo(count)
      run_both(edit model, edit past, runs, steps, fails_at)
    }
    :undo_to(last, fails_at) => {
      steps: List<Step>? = undoing.backward(scripts, past, :to(last)) catch _ { none }
      runs = model.undo_to(last)
      run_both(edit model, edit past, runs, steps, fails_at)
    }
    :resolve(is_done) => {
      expect model.is_blocked() == not blocking.blockers(scripts, past).is_empty()
      file = model.resolve(is_done) else return
      past.record(
        resolution.event_for(scripts, past, file, if is_done { :done } else { :not_done })
      )
    }
  }

  made = model.made()
  expect past.numbers.map(number => Int(number)).sorted() == made.sorted()
}

test "plans and the table match the model" (first: List<Script>, actions: List<Action>) {
  var model = Model { present: Map.of(first, script => (script, 0)) }, past = History.new()
  for action in actions {
    act(edit model, edit past, action)
    compare_tables(model, past)
  }
}

// Random actions seldom get far into a swap or a renumbering, so this starts in the middle of one.
test "plans and the table match the model after scripts trade texts" (actions: List<Action>) {
  var model = Model { present: Map.of_pairs([(:one, 0), (:two, 1), (:three, 0)]) }
  var past = History.new()
  start: List<Action> = [:apply(5, true, none), :revise(:one), :revise(:two), :resolve(true)]
  for action in start + actions {
    act(edit model, edit past, action)
    compare_tables(model, past)
  }
}

test "every folder meets every environment as the model says" {
  for earlier in 0..128 {
    for later in 0..128 {
      var model = Model { present: scripts_in(earlier) }, past = History.new()
      act(edit model, edit past, :apply(5, true, none))
      model.present = scripts_in(later)
      compare_tables(model, past)
      act(edit model, edit past, :apply(5, true, none))
      act(edit model, edit past, :undo(2, none))
    }
  }
}

// Each bit says whether one script is in the folder.
fn scripts_in(bits: Int) -> Map<Script, Int> {
  Map.of(Script.all.filter(script => ((bits >> Int(script)) & 1) == 1), script => (script, 0))
}

// An environment, as the model and the program each know it.
data Twin { model: Model, past: History }

fn Twin.new(present: Map<Script, Int>) -> Twin {
  Twin { model: Model { present }, past: History.new() }
}

fn Twin.act(edit self, action: Action) { act(edit @model, edit @past, action) }

fn Twin.follow(edit self, leader: Twin, last: Small, allows_late: Bool, fails_at: Small?) {
  scripts = folder_of(@model.entries().map(entry => entry[..]))
  staging = Leader("staging", leader.past, is_in_use: false)
  planned: plan.Plan? = plan.forward(scripts, @past, Scope { last, allows_late }, staging) catch _ {
    none
  }

  expected = @model.follow(leader.model, last, allows_late)
  if (planned, expected) is (some(one), some(other)) {
    expect one.held_change == other.held_change
    expect (one.held_repeat is not none) == other.holds_views
  }

  run_both(
    edit @model,
    edit @past,
    expected.map(found => found.runs),
    planned.map(found => found.steps),
    fails_at,
  )
}

// An `apply` in the follower ignores its leader if it's `ahead`.
type Turn = leader(Action) | follower(Action) | ahead(last: Small) | catch_up(last: Small)

test "a follower's plans match the model" (first: List<Script>, turns: List<Turn>) {
  var leader = Twin(Map.of(first, script => (script, 0))), follower = Twin(leader.model.present)
  for turn in turns {
    match turn {
      :follower(:apply(last, allows_late, fails_at)) =>
        follower.follow(leader, last, allows_late, fails_at)
      :follower(:undo(count, fails_at)) => follower.act(:undo(count, fails_at))
      :follower(:undo_to(last, fails_at)) => follower.act(:undo_to(last, fails_at))
      :follower(:resolve(is_done)) => follower.act(:resolve(is_done))
      :follower(action) | :leader(action) => leader.act(action)
      :ahead(last) => follower.act(:apply(last, true, none))
      :catch_up(last) => {
        // A blocked environment shows little, so this gets both past whatever blocks them.
        while leader.model.is_blocked() { leader.act(:resolve(true)) }
        while follower.model.is_blocked() { follower.act(:resolve(true)) }
        leader.act(:apply(last, true, none))
        follower.follow(leader, 5, true, none)
      }
    }

    // The two share one folder.
    follower.model.present = leader.model.present
    follower.model.views = leader.model.views
  }
}

// An environment that had a full `apply` of these scripts, before the folder got all the others.
fn twin_after(bits: Int, views: Int) -> Twin {
  var twin = Twin(scripts_in(bits))
  twin.model.views = views
  twin.act(:apply(5, true, none))
  twin.model.present = scripts_in(127)
  twin.model.views = 0
  twin
}

test "every environment with late arrivals goes back to every change as the model says" {
  for bits in 0..128 {
    for reached in 1..=5 {
      var twin = twin_after(bits, views: 0)
      twin.act(:apply(reached, true, none))
      for last in 0..=5 {
        var undone = copy twin
        undone.act(:undo_to(last, none))
        compare_tables(undone.model, undone.past)
      }
    }
  }
}

test "every follower meets every leader as the model says" {
  followers = List.filled_by(128, bits => twin_after(bits, views: 1))
  (last, allows_late): (Small, Bool) = each((5, true), (3, false))
  for bits in 0..128 {
    leader = twin_after(bits, views: 0)
    for twin in followers {
      var follower = copy twin
      follower.follow(leader, last, allows_late, none)
    }
  }
}
