import ./fixtures { apply_step, folder_of, history_after }

fn column(environment: Str, past: History) -> Column {
  Column { environment, past, is_in_use: false }
}

const first_two = "1-2_all=runonce replaces: 1 2"

test "the table shows how far each environment has come" {
  entries: [Str] = [first_two, "1_a", "2_b", "3_c", "4_d", "views.repeat=new"]
  columns = [
    column("new", History.new()),
    column("dev", history_after(entries)),
    column("staging", history_after(["1_a", "2_b", "4_d", "views.repeat=old"])),
    column("production", history_after(["1_a"])),
  ]

  expect render(folder_of(entries), columns) == """
    script        new      dev         staging  production
    1_a           -        covered     applied  applied
    2_b           -        covered     applied  pending
    1-2_all       pending  applied     covered  partial
    3_c           pending  applied     late     pending
    4_d           pending  applied     applied  pending
    views.repeat  pending  applied     changed  pending

    changes made  0 of 4   4 of 4      3 of 4   1 of 4
    state         behind   up to date  behind   behind

    """
}

test "the table shows what blocks each environment, even if it's not in the folder" {
  var interrupted = History.new(), accepted = history_after([first_two, "3_c", "4_gone"])
  interrupted.record(:started(apply_step("5_gone")))
  accepted.record(:removal_accepted(Span { first: 4, last: 4 }))
  columns = [
    column("a", history_after(["1_a"])),
    column("b", history_after([first_two, "3_c=old"])),
    column("c", history_after([first_two, "3_c", "4_gone"])),
    column("d", interrupted),
    column("e", accepted),
  ]

  expect render(folder_of([first_two, "3_c"]), columns) == """
    script        a         b        c        d              e
    1_a           applied   -        -        -              -
    1-2_all       stranded  applied  applied  pending        applied
    3_c           pending   edited   applied  pending        applied
    4_gone        -         -        missing  -              removed
    5_gone        -         -        -        half-finished  -

    changes made  1 of 3    3 of 3   3 of 3   0 of 3         3 of 3
    state         blocked   blocked  blocked  blocked        up to date

    """
}
