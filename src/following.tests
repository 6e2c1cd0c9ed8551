import ./fixtures { apply_step, folder_of, history_after, late }
import ./plan { Scope }
import ./refusal { Refusal }
import ./resolution
import ./undoing

// Returns the files that a follower would run, and then where it's held.
fn planned(entries: [Str], past: History, staging: History, scope: Scope = Scope {}) -> List<Text> {
  made = plan.forward(folder_of(entries), past, scope, Leader("staging", staging, is_in_use: false))
  var lines = made.steps.map(step => step.source().file)
  if made.held_change is some(number) { lines.push("held {number}") }
  if made.held_repeat is some(source) { lines.push("held {source.file}") }
  lines
}

const fresh = History.new()
const first_two = "1-2_all=runonce replaces: 1 2"

test "a follower stops at the first change that the leader lacks, and later ones wait" {
  entries: [Str] = ["1_a", "2_b", "3_c"]
  expect planned(entries, fresh, history_after(entries)) == ["1_a", "2_b", "3_c"]
  expect planned(entries, fresh, history_after(["1_a", "3_c"])) == ["1_a", "held 2"]
  expect planned(["0_z", "1_a"], fresh, history_after(["1_a"])) == ["held 0"]
}

test "a change that the follower already has doesn't hold it" {
  expect planned(["1_a", "2_b"], history_after(["1_a"]), history_after(["2_b"])) == ["2_b"]
}

test "a follower isn't held at a change past --to" {
  staging = history_after(["1_a"])
  expect planned(["1_a", "2_b"], fresh, staging, Scope { last: 1 }) == ["1_a"]
  expect planned(["1_a", "2_b"], fresh, staging, Scope { last: 2 }) == ["1_a", "held 2"]
}

test "a follower runs originals or a consolidated script, as its leader did" {
  entries: [Str] = [first_two, "1_a", "2_b"]
  expect planned(entries, fresh, history_after(["1_a", "2_b"])) == ["1_a", "2_b"]
  expect planned(entries, fresh, history_after(["1_a"])) == ["1_a", "held 2"]
  expect planned(entries, fresh, history_after([first_two])) == ["1-2_all"]
}

test "a change that no tried script can make is refused" {
  entries: [Str] = [first_two, "1_a", "2_b"]
  staging = history_after([first_two])
  expect planned(entries, history_after(["1_a"]), staging) fails Refusal.untried("staging", [2])
  expect planned(entries, fresh, staging, Scope { last: 1 }) fails Refusal.untried("staging", [1])
  expect planned([first_two], fresh, history_after(["1_a", "2_b"])) fails Refusal.untried(
    "staging",
    [1, 2],
  )
}

test "a tried consolidated script doesn't reach past the stop" {
  entries: [Str] = ["1-3_all=runonce replaces: 1 3", "2_late"]
  expect planned(entries, fresh, history_after(entries[..1])) fails Refusal.untried("staging", [1])
  expect planned(entries, fresh, history_after(entries), Scope { allows_late: true })
    == ["1-3_all", "2_late"]
  expect planned(entries, fresh, history_after(entries)) fails Refusal.late([
    late("2_late", "1-3_all"),
  ])
  expect planned(entries, fresh, fresh) == ["held 1"]
}

test "a stranded change is held if the leader lacks it too" {
  expect planned([first_two], history_after(["1_a"]), history_after(["1_a"])) == ["held 2"]
}

test "only a late arrival that would run has to be allowed" {
  entries: [Str] = ["1_a", "2_b", "3_c"]
  past = history_after(["3_c"])
  expect planned(entries, past, history_after(["2_b", "3_c"])) == ["held 1"]

  staging = history_after(["1_a", "3_c"])
  expect planned(entries, past, staging) fails Refusal.late([late("1_a")])
  expect planned(entries, past, staging, Scope { allows_late: true }) == ["1_a", "held 2"]
}

test "an edit or a new number blocks until the leader has accepted it, and then counts as tried" {
  var staging = history_after(["1_a=a"])
  (entry, file): (Str, Str) = each(("1_a=edited", "1_a"), ("2_a=a", "2_a"))
  expect planned([entry], fresh, staging) fails Refusal.leader_blocked("staging", _)

  staging.record(resolution.event_for(folder_of([entry]), staging, file, :done))
  expect planned([entry], fresh, staging) == [file]
}

test "a script that was undone isn't tried, and nor are the repeat scripts that ran with it" {
  entries: [Str] = ["1_a", "1_a.undo", "views.repeat"]
  var staging = history_after(entries)
  fixtures.run_all(edit staging, undoing.backward(folder_of(entries), staging, :count(1)))
  expect planned(entries, fresh, staging) == ["held 1", "held views.repeat"]
}

test "repeat scripts wait for just the changes that the leader has" {
  entries: [Str] = ["1_a", "2_b", "3_c", "views.repeat"]
  staging = history_after(["1_a", "2_b", "views.repeat"])
  expect planned(entries, fresh, staging) == ["1_a", "2_b", "views.repeat", "held 3"]
  expect planned(entries, fresh, staging, Scope { last: 2 }) == ["1_a", "2_b", "views.repeat"]
  expect planned(entries, fresh, staging, Scope { last: 1 }) == ["1_a"]
  expect planned(entries, fresh, history_after(["1_a", "3_c", "views.repeat"])) == ["1_a", "held 2"]
}

test "repeat scripts stop at the first due one that isn't tried" {
  entries: [Str] = ["a.repeat", "b.repeat=new", "c.repeat"]
  staging = history_after(["a.repeat", each("b.repeat=old", "other.repeat=new"), "c.repeat"])
  expect planned(entries, fresh, staging) == ["a.repeat", "held b.repeat"]
  expect planned(entries, history_after(["b.repeat=new"]), staging) == ["a.repeat", "c.repeat"]
}

test "a leader's unfinished script is refused, even past --to, but after the follower's own" {
  var staging = history_after(["1_a"])
  staging.record(:started(apply_step("2_b")))
  entries: [Str] = ["1_a", "2_b"]
  expect planned(entries, fresh, staging, Scope { last: 1 }) fails Refusal.leader_blocked(
    "staging",
    [:half_finished(apply_step("2_b"))],
  )
  expect planned(entries, history_after(["1_a=old"]), staging) fails Refusal.blocked(_)
}
