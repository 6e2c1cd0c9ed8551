import ./fixtures { apply_step, folder_of, history_after }

fn pairs(entries: [Str], past: History) -> List<Text> {
  renumbered(folder_of(entries), past).map(((was, now)) => "{was.source.file} {now.source.file}")
}

test "scripts that share a text are paired off in order of number, and not as they ran" {
  var past = history_after(["2_b=same"])
  fixtures.run_all(edit past, [apply_step("1_a=same")])
  expect pairs(["10_e=same", "9_d=same", "8_c=same"], past) == ["1_a 8_c", "2_b 9_d"]
  expect pairs(["1_a=same", "8_c=same", "9_d=same"], past) == ["2_b 8_c"]
}

test "a repeat script, or one that was also edited, isn't renumbered" {
  expect pairs([each("a.repeat=a", "2_a=a ")], history_after(["1_a=a"])) == []
  expect pairs(["2_a=a"], history_after(["a.repeat=a"])) == []
}

test "nothing is taken for a script whose undo is half-finished" {
  var past = history_after(["1_a=a"])
  change = copy past.applied[0].change
  past.record(:started(:undo(change.span(), change.source)))
  expect pairs(["2_a=a"], past) == []

  past.record(:marked_not_done)
  expect pairs(["2_a=a"], past) == ["1_a 2_a"]
}

test "a script that's halfway through a swap may be renumbered, but isn't swapped again" {
  var past = history_after(["1_a=a", "2_b=b", "3_c=c"])
  entries: [Str] = ["1_b=b", "2_a=a", "3_edited=a", "4_new=a"]
  changes = folder_of(entries).changes.values()
  past.record(:swapped(past.applied[1].change, changes[0]))

  expect pairs(entries, past) == ["1_a 4_new"]
  expect swapped_from(folder_of(entries), past, changes[2]) is none
}
