import ./blocking
import ./fixtures { apply_step, folder_of, history_after, late }
import ./plan
import ./refusal { Refusal }
import ./undoing

// Resolves the file, and returns what would then run.
fn plan_after(entries: [Str], edit past: History, file: Str, verdict: Verdict) -> List<Text> {
  scripts = folder_of(entries)
  past.record(event_for(scripts, past, file, verdict))
  plan.forward(scripts, past, plan.Scope {}).steps.map(step => step.source().file)
}

test "a script runs again only if it's resolved as not done" {
  var past = history_after(each([], ["1_a=old"]))
  if past.applied.is_empty() { past.record(:started(apply_step("1_a"))) }

  verdict = each(Verdict.all)
  expect plan_after(["1_a", "2_b"], edit past, "1_a", verdict)
    == if verdict is :done { ["2_b"] } else { ["1_a", "2_b"] }
}

test "accepting one edit doesn't accept the next" {
  var past = history_after(["1_a=one"])
  expect plan_after(["1_a=two"], edit past, "1_a", :done) == []
  expect blocking.blockers(folder_of([each("1_a=one", "1_a=three")]), past) is [:edited(_)]
}

test "a script that failed and was then changed has to be resolved twice" {
  var past = History.new()
  past.record(:started(apply_step("1_a=broken")))
  expect plan_after(["1_a=mended"], edit past, "1_a", :done) fails Refusal.blocked([:edited(_)])
  expect plan_after(["1_a=mended"], edit past, "1_a", :done) == []
}

test "a removed script's number isn't free for another" {
  var past = history_after(["1_a=one"])
  expect plan_after([], edit past, "1_a", :done) == []
  expect blocking.blockers(folder_of(["1_b=other"]), past) is [:edited(_)]
}

test "a script that blocks nothing can't be resolved" {
  var past = history_after(["1_a"])
  expect plan_after(
    ["1_a", "2_b"],
    edit past,
    each("1_a", "2_b", "x"),
    each(Verdict.all),
  ) fails Unresolvable.not_blocking(_)
}

test "accepting a longer list of originals doesn't count the new one as applied" {
  var past = history_after(["1-3_all=runonce replaces: 1 3"])
  expect plan_after(
    ["1-3_all=runonce replaces: 1 2 3", "2_b"],
    edit past,
    "1-3_all",
    :done,
  ) fails Refusal.late([late("2_b")])
}

// Resolves the file, and returns what still blocks.
fn problems_after(entries: [Str], edit past: History, file: Str, verdict: Verdict) -> List<Text> {
  scripts = folder_of(entries)
  past.record(event_for(scripts, past, file, verdict))
  blocking.blockers(scripts, past).map(blocker => blocker.message())
}

fn undo_order(entries: [Str], past: History) -> List<Text> {
  undoing.backward(folder_of(entries), past, :count(past.applied.size))
    .map(step => step.source().file)
}

test "a renumbered script keeps its place for undoing, and makes no repeat script due" {
  var past = history_after(["1_a=a", "2_b=b", "views.repeat"])
  entries: [Str] = ["2_b=b", "2_b.undo", "3_a=a", "3_a.undo", "views.repeat"]
  expect plan_after(entries, edit past, "3_a", :done) == []
  expect undo_order(entries, past) == ["2_b.undo", "3_a.undo"]
}

test "a renumbered script's old number is free" {
  var past = history_after(["1_a=a", "2_b=b"])
  expect plan_after(["1_a=a", "2_c=c", "3_b=b"], edit past, "3_b", :done) fails Refusal.late([
    late("2_c"),
  ])
  expect plan_after(["1_a=a", "2_b=b", "3_c=c"], edit past, "2_b", :done) == ["3_c"]
}

test "scripts that all moved up by one are resolved from the top down" {
  var past = history_after(["1_a=a", "2_b=b"])
  entries: [Str] = ["1_new", "2_a=a", "3_b=b"]
  expect problems_after(
    entries,
    edit past,
    each("1_new", "2_a"),
    each(Verdict.all),
  ) fails Unresolvable.waits_for_renumbered("3_b", "2_b")
  expect problems_after(entries, edit past, "3_b", :done)
    == ["2_a was applied as 1_a", "1_new was edited after it was applied"]
  expect problems_after(entries, edit past, "2_a", :done) == []
}

test "a different change isn't taken for that script again, but may be for another" {
  var past = history_after(["1_a=same", "2_b=same"])
  expect problems_after(["3_c=same"], edit past, "3_c", :not_done)[0] == "3_c was applied as 2_b"
  expect problems_after(["3_c=same"], edit past, "3_c", :not_done) == [
    "1_a was applied, but is missing from the folder",
    "2_b was applied, but is missing from the folder",
  ]

  _ = problems_after(["3_c=same"], edit past, "1_a", :done)
  expect plan_after(["03_renamed=same"], edit past, "2_b", :done) == ["03_renamed"]
  expect blocking.blockers(folder_of(["4_c=same"]), past) is [:renumbered(_, _)]
}

test "calling one text a different change says nothing about the next" {
  var past = history_after(["1_a=one"])
  _ = problems_after(["1_a=two", "2_b=one"], edit past, "2_b", :not_done)
  expect plan_after(["1_a=two", "2_b=one"], edit past, "1_a", :done) == ["2_b"]
  expect blocking.blockers(folder_of(["2_a=two"]), past) is [:renumbered(_, _), :missing(_)]
}

test "a removed script that comes back with a new number is watched again" {
  var past = history_after(["1_a=a"])
  _ = plan_after([], edit past, "1_a", :done)
  expect plan_after(["2_a=a"], edit past, "2_a", :done) == []
  expect blocking.blockers(folder_of([]), past) is [:missing(_)]
}

test "a half-finished script is resolved before a renumbered one" {
  var past = history_after(["1_a=a"])
  past.record(:started(apply_step("2_b=b")))
  entries: [Str] = ["3_a=a", "4_b=b"]
  expect problems_after(entries, edit past, "3_a", :done) fails Unresolvable.waits_for("2_b")
  expect problems_after(entries, edit past, "2_b", :done)[..2]
    == ["3_a was applied as 1_a", "4_b was applied as 2_b"]
}

test "scripts whose numbers went round in a ring are each resolved, in any order" {
  var past = history_after(["1_a=a", "2_b=b", "3_c=c"])
  entries: [Str] = ["1_c=c", "2_a=a", "3_b=b", "1_c.undo", "2_a.undo", "3_b.undo"]
  var left: List<Text> = ["1_c", "2_a", "3_b"]
  while not left.is_empty() {
    file = left.remove(each(0..left.size))
    expect problems_after(entries, edit past, file, :done).sorted()
      == left.map(other => "{other} was edited after it was applied")
  }

  expect undo_order(entries, past) == ["1_c.undo", "3_b.undo", "2_a.undo"]
}

test "an edit that copies a script that's in place is no swap" {
  past = history_after(["1_a=a", "2_b=b"])
  scripts = folder_of(["1_a=b", "2_b=b"])
  expect event_for(scripts, past, "1_a", :done) is :edit_accepted(_, _)
}

test "an edit that copies an edited, missing or consolidated script is a swap" {
  past = history_after(["1_a=a", "2_b=b"])
  scripts = folder_of(["1_a=b", each("2_b=new", "3_c", "2-3_all=runonce replaces: 2 3")])
  expect event_for(scripts, past, "1_a", :done)
    == :swapped(past.applied[1].change, scripts.changes.values()[0])
}

test "going back to a text that was called a different change is no swap" {
  var past = history_after(["1_a=same"])
  _ = problems_after(["2_b=same"], edit past, "2_b", :not_done)
  _ = problems_after(["2_b=same"], edit past, "1_a", :done)
  fixtures.run_all(edit past, [apply_step("2_b=same")])
  _ = problems_after(["2_b=new"], edit past, "2_b", :done)
  expect problems_after(["2_b=same"], edit past, "2_b", :done) == []
}

test "of the scripts that had one text, a swap takes one in a ring, or else the lowest" {
  past = history_after(["1_a=same", "2_b=same", "3_c=c"])
  (other, was) = each(("2_c=c", 1), ("4_d", 0))
  expect event_for(folder_of([other, "3_b=same"]), past, "3_b", :done) is :swapped(found, _)
    and found == past.applied[was].change
}

test "a script that took a deleted one's number keeps its own place for undoing" {
  var past = history_after(["1_b=b", "2_c=c", "3_a=a"])
  entries: [Str] = ["2_c=c", "2_c.undo", "3_b=b", "3_b.undo"]
  expect problems_after(entries, edit past, "3_b", :done)
    == ["3_a was applied, but is missing from the folder"]

  _ = problems_after(entries, edit past, "3_a", :not_done)
  expect undo_order(entries, past) == ["2_c.undo", "3_b.undo"]
}

test "a deleted script whose number was taken is still known when it comes back" {
  var past = history_after(["1_a=a", "2_b=b"])
  _ = problems_after(["1_b=b"], edit past, "1_b", :done)
  expect blocking.blockers(folder_of(["1_b=b", "3_a=a"]), past) is [:renumbered(_, _), ..]
}

test "a script that took an edited one's number is resolved first, and keeps its place" {
  var past = history_after(["1_a=a", "2_b=b"])
  entries: [Str] = ["1_b=b", "1_b.undo", "2_a=a, mended", "2_a.undo"]
  expect problems_after(
    entries,
    edit past,
    "2_a",
    each(Verdict.all),
  ) fails Unresolvable.waits_for_renumbered("1_b", "2_b")

  for file in ["1_b", "2_a"] { _ = problems_after(entries, edit past, file, :done) }
  expect undo_order(entries, past) == ["1_b.undo", "2_a.undo"]
}
