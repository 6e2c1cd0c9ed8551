import ./blocking
import ./fixtures { apply_step, folder_of, history_after }
import ./refusal { Refusal }
import ./resolution
import ./undoing

fn column(environment: Str, past: History) -> Column {
  Column { environment, past, is_in_use: false }
}

const first_two = "1-2_all=runonce replaces: 1 2"

test "the table shows how far each environment has come" {
  entries: [Str] = [first_two, "1_a", "2_b", "3_c", "4_d", "views.repeat=new"]
  columns = [
    column("new", History.new()),
    column("dev", history_after(entries)),
    column("staging", history_after(["1_a", "2_b", "4_d", "views.repeat=old"])),
    column("production", history_after(["1_a"])),
  ]

  expect render(folder_of(entries), columns) == """
    script        new      dev         staging  production
    1_a           -        covered     applied  applied
    2_b           -        covered     applied  pending
    1-2_all       pending  applied     covered  partial
    3_c           pending  applied     late     pending
    4_d           pending  applied     applied  pending
    views.repeat  pending  applied     changed  pending

    changes made  0 of 4   4 of 4      3 of 4   1 of 4
    state         behind   up to date  behind   behind

    """
}

test "the table shows what blocks each environment, even if it's not in the folder" {
  var interrupted = History.new(), accepted = history_after([first_two, "3_c", "4_gone"])
  interrupted.record(:started(apply_step("5_gone")))
  accepted.record(:removal_accepted(Span { first: 4, last: 4 }))
  columns = [
    column("a", history_after(["1_a=a"])),
    column("b", history_after([first_two, "3_c=old"])),
    column("c", history_after([first_two, "3_c", "4_gone"])),
    column("d", interrupted),
    column("e", accepted),
  ]

  expect render(folder_of([first_two, "3_c"]), columns) == """
    script        a         b        c        d              e
    1_a           applied   -        -        -              -
    1-2_all       stranded  applied  applied  pending        applied
    3_c           pending   edited   applied  pending        applied
    4_gone        -         -        missing  -              removed
    5_gone        -         -        -        half-finished  -

    changes made  1 of 3    3 of 3   3 of 3   0 of 3         3 of 3
    state         blocked   blocked  blocked  blocked        up to date

    """
}

test "a last row gives the leaders, if any environment in the table has one" {
  scripts = folder_of(["1_a"])
  var past = History.new()
  past.record(:follows("staging"))
  expect render(scripts, [column("production", past), column("staging", History.new())]) == """
    script        production  staging
    1_a           pending     pending

    changes made  0 of 1      0 of 1
    state         behind      behind
    follows       staging     -

    """

  past.record(:follows(none))
  expect render(scripts, [column("production", past)]).ends_with("state         behind\n")
}

test "a half-finished undo or repeat script shows in its own row" {
  entries: [Str] = ["1_a", "1_a.undo", "views.repeat"]
  scripts = folder_of(entries)
  var past = history_after(entries)
  (step, row): (Step, Str) = each(
    (undoing.backward(scripts, past, :count(1))[0], "1_a "),
    (:repeat(scripts.repeats[0]), "views.repeat "),
  )

  past.record(:started(step))
  expect render(scripts, [column("a", past)])
      .lines()
      .filter(line => line.ends_with("half-finished"))
      .map(line => line.starts_with(row))
    == [true]
}

test "an applied script that now lists an original which can't run is stranded" {
  var past = history_after(["1-3_all=runonce replaces: 1 3"])
  scripts = folder_of(["1-3_all=runonce replaces: 1 2 3"])
  expect render(scripts, [column("a", past)]).contains("1-3_all       edited\n")

  past.record(resolution.event_for(scripts, past, "1-3_all", :done))
  expect plan.forward(scripts, past, plan.Scope {}) fails Refusal.stranded("1-3_all", [2])
  expect render(scripts, [column("a", past)]) == """
    script        a
    1-3_all       stranded

    changes made  2 of 3
    state         blocked

    """
}

// Any folder of changes 1 to 3, whose consolidated script may or may not list change 2.
fn each_folder() -> Folder {
  entries: [Str] = [
    each("", "1-3_all=runonce replaces: 1 3", "1-3_all=runonce replaces: 1 2 3"),
    each("", "1_a=a"),
    each("", "2_b=b"),
    each("", "3_c=c"),
  ]

  folder_of(entries.filter(entry => not entry.is_empty()))
}

test "the state is what a full apply would do, even after the list of originals has changed" {
  var past = History.new()
  scope = plan.Scope { allows_late: true }
  fixtures.run_all(edit past, plan.forward(each_folder(), past, scope).steps)
  scripts = each_folder()
  loop {
    steps: List<Step>? = plan.forward(scripts, past, scope).steps catch _ { none }
    state = if steps is none { "blocked" } else if steps == [] { "up to date" } else { "behind" }
    expect render(scripts, [column("a", past)]).ends_with("  {state}\n")

    file = blocking.blockers(scripts, past).first()?.file() else break
    past.record(resolution.event_for(scripts, past, file, :done))
  }
}
