import ./fixtures { apply_step, folder_of, history_after, late }

fn planned(entries: [Str], past: History, last: Number = Int.max_value()) -> List<Text> {
  forward(folder_of(entries), past, Scope { last }).steps.map(step => step.source().file)
}

test "only what remains is planned" {
  expect planned([], History.new()) == []
  expect planned(["2_b", "1_a"], History.new()) == ["1_a", "2_b"]
  expect planned(["1_a", "2_b", "3_c"], history_after(["1_a"])) == ["2_b", "3_c"]
  expect planned(["1_a", "2_b"], history_after(["1_a", "2_b"])) == []
}

test "a plan can stop at a number" {
  expect planned(["1_a", "2_b", "4_c"], History.new(), last: each(2, 3)) == ["1_a", "2_b"]
  expect planned(["1_a", "2_b", "4_c"], history_after(["1_a", "2_b"]), last: 1) == []
}

test "a half-finished script blocks the plan" {
  var past = History.new()
  past.record(:started(apply_step("1_a")))
  expect planned(["1_a", "2_b"], past) fails Refusal.blocked([:half_finished(apply_step("1_a"))])
}

fn problems(entries: [Str], past: History) -> List<Text> {
  blockers(folder_of(entries), past).map(blocker => blocker.message())
}

test "edited and missing scripts block the plan, wherever it stops" {
  past = history_after(["1_a=one", "2_b=two"])
  expect problems(["1_a=ONE", "3_c"], past)
    == ["1_a was edited after it was applied", "2_b was applied, but is missing from the folder"]
  expect planned(["1_a=one", "2_b=TWO", "3_c"], past, last: each(0..=3)) fails Refusal.blocked(_)
}

test "a new name with the same number and text is no edit" {
  expect planned(["001_first.sql=one"], history_after(["1_a=one"])) == []
}

test "a late arrival is refused, along with all that follows it" {
  past = history_after(["1_a", "3_c"])
  entries: [Str] = ["0_z", "1_a", "2_b", "3_c", "4_d"]
  expect planned(entries, past) fails Refusal.late([late("0_z"), late("2_b")])
  expect forward(folder_of(entries), past, Scope { allows_late: true }).steps
    == [apply_step("0_z"), apply_step("2_b"), apply_step("4_d")]
}

test "repeat scripts come last, by name, and wait for every change" {
  entries: [Str] = ["b.repeat", "0_a.repeat", "1_a", "2_b"]
  expect planned(entries, History.new(), last: each(2, 3))
    == ["1_a", "2_b", "0_a.repeat", "b.repeat"]
  expect planned(entries, History.new(), last: 1) == ["1_a"]
}

const first_three = "1-3_all=runonce replaces: 1 2 3"

test "a consolidated script runs only where none of its originals did" {
  entries: [Str] = [first_three, "1_a", "2_b", "3_c", "4_d"]
  expect planned(entries, History.new()) == ["1-3_all", "4_d"]
  expect planned(entries, history_after(["1_a"])) == ["2_b", "3_c", "4_d"]
  expect planned(entries, history_after(["1_a", "2_b", "3_c"])) == ["4_d"]
  expect planned(entries, history_after([first_three])) == ["4_d"]
  expect planned(entries, History.new(), last: 2) == ["1_a", "2_b"]
}

test "originals may be deleted, but an environment that still needs them is refused" {
  entries: [Str] = [first_three, "4_d=d"]
  expect planned(entries, history_after(["1_a", "2_b", "3_c"])) == ["4_d"]
  expect planned(entries, history_after(["1_a"])) fails Refusal.stranded("1-3_all", [2, 3])
  expect planned(entries, history_after(["1_a", "3_c"])) fails Refusal.stranded("1-3_all", [2])
  expect planned(entries, History.new(), last: 1) fails Refusal.stranded("1-3_all", [1])
}

test "a consolidated script can be consolidated again" {
  first_four = "1-4_all=runonce replaces: 1 2 3 4"
  expect planned([first_four, first_three, "4_d"], History.new()) == ["1-4_all"]
  expect planned([first_four, "4_d"], history_after([first_three])) == ["4_d"]
}

test "a late arrival among the originals isn't taken for one of them" {
  entries: [Str] = ["1-3_all=runonce replaces: 1 3", "2_late"]
  expect history_after(entries).applied.map(applied => applied.change.source.file)
    == ["1-3_all", "2_late"]
  expect planned(entries, History.new()) fails Refusal.late([late("2_late", "1-3_all")])
  expect planned(entries, history_after(entries[..1])) fails Refusal.late([late("2_late")])
}

test "an unlisted script isn't late where the originals run in the consolidated script's place" {
  entries: [Str] = ["1-3_all=runonce replaces: 1 3", "1_a", "2_b", "3_c"]
  expect planned(entries, History.new(), last: 2) == ["1_a", "2_b"]
  expect planned(entries, history_after(["1_a"])) == ["2_b", "3_c"]
}

test "one refusal names every late arrival, and the consolidated script that reaches past it" {
  entries: [Str] = [
    "1-5_x=runonce replaces: 1 5",
    "2_b",
    "3_c",
    "4-7_y=runonce replaces: 4 7",
    "6_f",
  ]
  expect planned(entries + ["8_h"], history_after(["2_b"])) fails Refusal.late([
    late("1-5_x"),
    late("3_c", "1-5_x"),
    late("4-7_y", "1-5_x"),
    late("6_f", "4-7_y"),
  ])
}

test "only the text that an environment ran counts as edited there" {
  entries: [Str] = [first_three + " ", "1_a"]
  expect problems(entries, history_after([first_three]))
    == ["1-3_all was edited after it was applied"]
  expect problems(entries, history_after(["1_a"])) == []
  expect problems([first_three, "1_a=new"], history_after([first_three])) == []
}

test "a renumbered script blocks a consolidated script that has its new number" {
  entries: [Str] = ["2-3_all=runonce replaces: 2 3", "2_a=a"]
  expect problems(entries, history_after(["1_a=a"]))[0] == "2_a was applied as 1_a"
}
