// Why there's no plan, and how each refusal is worded.
import ./blocking { Blocker }
import ./names { Number }

// A script that would make a change after a higher one.
pub data LateArrival {
  file: Text,
  // The consolidated script in the same plan that would make the higher change, and doesn't list
  // this one. It's none if the higher change is already in effect.
  unlisted_by: Text? = none,
}

pub type Refusal =
  | blocked(List<Blocker>)
  | late(List<LateArrival>)
  | stranded(consolidated: Text, missing: List<Number>)
  | leader_blocked(leader: Text, found: List<Blocker>)
  | leader_running(leader: Text, file: Text)
  | untried(leader: Text, numbers: List<Number>)
  | too_few(applied: Size)
  | no_undo(file: Text)
  | on_both_sides(consolidated: Text, last: Number)
  | applied_after(late: Text, to_undo: Text)

pub fn Refusal.lines(self) -> List<Text> {
  match self {
    :blocked(found) => found.map(blocker => blocker.message()) + [how_to_resolve]
    :late(arrivals) => {
      var lines = arrivals.map(arrival => arrival.message())
      if arrivals.any(arrival => arrival.unlisted_by is not none) { lines.push(how_to_check_list) }
      lines + ["to run late arrivals out of order, pass --allow-late"]
    }
    :stranded(consolidated, missing) => [
      "{consolidated} can only run whole, and these of its originals are needed but aren't in the "
        + "folder: {missing.map(number => "{number}").join(", ")}",
    ]
    :leader_blocked(leader, found) =>
      found.map(blocker => "{leader} is blocked: {blocker.message()}") + [how_to_go_ahead(leader)]
    :leader_running(leader, file) => ["{leader} is running {file}", how_to_go_ahead(leader)]
    :untried(leader, numbers) => numbers.map(
      number => "change {number} can't be made here by a script that was tried in {leader}"
    ) + [how_to_go_ahead(leader)]
    :too_few(applied) => ["that would undo more scripts than are applied ({applied})"]
    :no_undo(file) => ["{file} has no undo script, so nothing was undone"]
    :on_both_sides(consolidated, last) => [
      "{consolidated} can only be undone whole, and has changes on both sides of {last}, so "
        + "nothing was undone",
    ]
    :applied_after(late, to_undo) => [
      "{late} has to stay, but was applied after {to_undo}, so nothing was undone",
    ]
  }
}

fn LateArrival.message(self) -> Text {
  match @unlisted_by {
    none => "{@file} arrived late: a higher number has already been applied"
    some(consolidated) => "{@file} is a late arrival: {consolidated} would make a higher number "
      + "first, and doesn't list it"
  }
}

const how_to_resolve: Text =
  "check the environment, and then run: runonce resolve ENVIRONMENT FILE --as done|not-done"

const how_to_check_list: Text =
  "check that list first, since a forgotten original would be made twice"

fn how_to_go_ahead(leader: Str) -> Text { "to ignore {leader} this once, pass --ahead" }
