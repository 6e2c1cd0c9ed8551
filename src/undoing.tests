import ./fixtures { apply_step, folder_of, history_after }

fn undone_to(last: Number, entries: [Str], past: History) -> List<Text> {
  backward(folder_of(entries), past, :to(last)).map(step => step.source().file)
}

const tens: [Str] = ["10_a", "10_a.undo", "20_b", "20_b.undo", "30_c", "30_c.undo"]
const first_three = "1-3_all=runonce replaces: 1 2 3"

test "an undo can go back to any number" {
  past = history_after(tens)
  expect undone_to(each(0, 9), tens, past) == ["30_c.undo", "20_b.undo", "10_a.undo"]
  expect undone_to(each(10, 19), tens, past) == ["30_c.undo", "20_b.undo"]
  expect undone_to(each(30, Int.max_value()), tens, past) == []
  expect undone_to(0, tens, History.new()) == []
}

test "undo --to keeps change 0, and only needs undo scripts for the changes above the number" {
  entries: [Str] = ["0_z", "1_a", "2_b", "2_b.undo"]
  expect undone_to(1, entries, history_after(entries)) == ["2_b.undo"]
  expect undone_to(0, entries, history_after(entries)) fails Refusal.no_undo("1_a")
  expect undone_to(0, entries, history_after(["0_z"])) == []
}

test "a late arrival is undone in its turn, and is in the way if it has to stay" {
  var past = history_after(["10_a", "30_c"])
  fixtures.run_all(edit past, [apply_step("20_b")])
  expect undone_to(10, tens, past) == ["20_b.undo", "30_c.undo"]
  expect undone_to(each(20, 29), tens, past) fails Refusal.applied_after("20_b", "30_c")
  expect undone_to(30, tens, past) == []
}

test "a late arrival that stays is only in the way of scripts that ran before it" {
  var past = history_after(["20_b"])
  fixtures.run_all(edit past, [apply_step("10_a"), apply_step("30_c")])
  expect undone_to(20, tens, past) == ["30_c.undo"]
}

test "a consolidated script is undone whole or not at all, but only where it ran" {
  entries = tens + ["10-30_all=runonce replaces: 10 30", "10-30_all.undo"]
  past = history_after(entries)
  expect undone_to(9, entries, past) == ["20_b.undo", "10-30_all.undo"]
  expect undone_to(30, entries, past) == []

  last = each(10, 15, 20, 29)
  expect undone_to(last, entries, past) fails Refusal.on_both_sides("10-30_all", last)
  expect undone_to(20, entries, history_after(tens)) == ["30_c.undo"]
}

test "undo --to has to undo a script above the number, even if it's gone from the folder" {
  var past = history_after(["1_a", "2_b", "3_c"])
  expect undone_to(2, [first_three, "1-3_all.undo"], past) fails Refusal.no_undo("3_c")
  expect undone_to(2, [first_three, "3_c.undo"], past) == ["3_c.undo"]

  past.record(:removal_accepted(past.applied[2].change.span()))
  expect undone_to(2, ["1_a", "2_b"], past) fails Refusal.no_undo("3_c")
}

test "undo --to goes by a renumbered script's new number" {
  var past = history_after(["1_a=a", "2_b=b"])
  entries: [Str] = ["2_b=b", "2_b.undo", "3_a=a", "3_a.undo"]
  past.record(:renumbered(past.applied[0].change, folder_of(entries).changes.values()[1]))
  expect undone_to(1, entries, past) == ["2_b.undo", "3_a.undo"]
  expect undone_to(2, entries, past) fails Refusal.applied_after("2_b", "3_a")
}

test "a script that blocks comes first, even if there's nothing to undo" {
  expect undone_to(each(0..=3), [first_three + " "], history_after([
    first_three,
  ])) fails Refusal.blocked(_)
}
