import ./fixtures { apply_step, history_after }

test "a step counts only once it has finished" {
  var past = History.new()
  past.record(:started(apply_step("1_a")))
  past.record(:failed("exit code 1"))
  expect past.applied.is_empty() and past.unfinished == apply_step("1_a")

  past.record(:finished)
  expect past.numbers == Set.of([1]) and past.unfinished is none
}

test "a runner that never started leaves nothing behind" {
  var past = History.new()
  past.record(:started(apply_step("1_a")))
  past.record(:not_started("it's missing"))
  expect past == History.new()
}

test "a change can't start twice, even under another name" {
  var past = history_after(["1_a"])
  expect past.record(:started(apply_step(each("1_a", "01_b")))) fails Impossible {}
}

test "nothing can start beside an unfinished step" {
  var past = History.new()
  past.record(:started(apply_step("1_a")))
  expect past.record(:started(apply_step(each("1_a", "2_b")))) fails Impossible {}
}

test "a step can't end unless it has started" {
  var past = history_after(["1_a"])
  expect past.record(each(:created, :finished, :failed(""), :not_started(""))) fails Impossible {}
}

test "only the latest script can be undone" {
  var past = history_after(["1_a", "2_b"])
  first = past.applied[0].change
  expect past.record(:started(:undo(first.span(), first.source))) fails Impossible {}
}

test "a script can't be renumbered unless it's applied with that text, and its new number is free" {
  var past = history_after(["1_a", "2_b"])
  changes = fixtures.folder_of(["1_a", "2_b", "3_c", "4_d", "5_e=other"]).changes.values()
  (was, now) = each((0, 1), (2, 3), (0, 4))
  expect past.record(:renumbered(changes[was], changes[now])) fails Impossible {}
}

test "resolving a script in the middle leaves the others in their order" {
  var past = history_after(["1_a", "2_b", "3_c", "4_d"])
  span = past.applied[1].change.span()
  (event, files): (Event, [Str]) = each(
    (:withdrawn(span), ["1_a", "3_c", "4_d"]),
    (:removal_accepted(span), ["1_a", "2_b", "3_c", "4_d"]),
    (:edit_accepted(span, apply_step("2_new=new").source()), ["1_a", "2_new", "3_c", "4_d"]),
  )

  past.record(event)
  expect past.applied.map(applied => applied.change.source.file[..]) == files
}

test "no other script is resolved while a step is unfinished" {
  var past = history_after(["1_a"])
  span = past.applied[0].change.span()
  past.record(:started(apply_step("2_b")))
  expect past.record(each(:withdrawn(span), :removal_accepted(span))) fails Impossible {}
}

test "a script can't swap numbers with itself, or with one that isn't applied" {
  var past = history_after(["1_a=a", "2_b=b"])
  now = fixtures.folder_of([each("1_a=a", "3_a=a")]).changes.values()[0]
  expect past.record(:swapped(past.applied[0].change, now)) fails Impossible {}
}

test "a repeat script has a checksum only once it's done, and the others keep theirs" {
  var past = history_after(["a.repeat=old", "b.repeat=old"])
  source = fixtures.folder_of(["a.repeat=new"]).repeats[0]
  past.record(:started(:repeat(source)))
  ending: Event = each(:finished, :marked_done, :failed(""), :not_started(""), :marked_not_done)
  past.record(ending)
  expect past.repeated.get("a.repeat")
    == if ending is :finished | :marked_done { source.checksum } else { none }
  expect past.repeated["b.repeat"] == folder.checksum_of("old")
}
