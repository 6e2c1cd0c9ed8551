import ./fixtures { apply_step, folder_of, history_after }

// Resolves the file, and returns what would then run.
fn plan_after(entries: [Str], edit past: History, file: Str, verdict: Verdict) -> List<Text> {
  scripts = folder_of(entries)
  past.record(event_for(scripts, past, file, verdict))
  plan.forward(scripts, past, plan.Scope {}).map(step => step.source().file)
}

test "a script runs again only if it's resolved as not done" {
  var past = history_after(each([], ["1_a=old"]))
  if past.applied.is_empty() { past.record(:started(apply_step("1_a"))) }

  verdict = each(Verdict.all)
  expect plan_after(["1_a", "2_b"], edit past, "1_a", verdict)
    == if verdict is :done { ["2_b"] } else { ["1_a", "2_b"] }
}

test "accepting one edit doesn't accept the next" {
  var past = history_after(["1_a=one"])
  expect plan_after(["1_a=two"], edit past, "1_a", :done) == []
  expect plan.blockers(folder_of([each("1_a=one", "1_a=three")]), past) is [:edited(_)]
}

test "a script that failed and was then changed has to be resolved twice" {
  var past = History.new()
  past.record(:started(apply_step("1_a=broken")))
  expect plan_after(["1_a=mended"], edit past, "1_a", :done) fails plan.Refusal.blocked([
    :edited(_),
  ])
  expect plan_after(["1_a=mended"], edit past, "1_a", :done) == []
}

test "a removed script's number isn't free for another" {
  var past = history_after(["1_a=one"])
  expect plan_after([], edit past, "1_a", :done) == []
  expect plan.blockers(folder_of(["1_b=other"]), past) is [:edited(_)]
}

test "a script that blocks nothing can't be resolved" {
  var past = history_after(["1_a"])
  expect plan_after(
    ["1_a", "2_b"],
    edit past,
    each("1_a", "2_b", "x"),
    each(Verdict.all),
  ) fails Unresolvable.not_blocking(_)
}

test "accepting a longer list of originals doesn't count the new one as applied" {
  var past = history_after(["1-3_all=runonce replaces: 1 3"])
  expect plan_after(
    ["1-3_all=runonce replaces: 1 2 3", "2_b"],
    edit past,
    "1-3_all",
    :done,
  ) fails plan.Refusal.late(["2_b"])
}
