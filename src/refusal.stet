// Why there's no plan, and how each refusal is worded.
import ./blocking { Blocker }
import ./names { Number }

// A script inside the range of a consolidated one that doesn't list it, and that would run first.
pub data Unlisted { file: Text, consolidated: Text }

pub type Refusal =
  | blocked(List<Blocker>)
  | late(files: List<Text>, unlisted: List<Unlisted>)
  | stranded(consolidated: Text, missing: List<Number>)
  | leader_blocked(leader: Text, found: List<Blocker>)
  | leader_running(leader: Text, file: Text)
  | untried(leader: Text, numbers: List<Number>)
  | too_few(applied: Size)
  | no_undo(file: Text)
  | on_both_sides(consolidated: Text, last: Number)
  | applied_after(late: Text, to_undo: Text)

pub fn Refusal.lines(self) -> List<Text> {
  match self {
    :blocked(found) => found.map(blocker => blocker.message()) + [how_to_resolve]
    :late(files, unlisted) => {
      var lines = files.map(file => "{file} arrived late: a higher number has already been applied")
      lines.append(unlisted.map(each => each.message()))
      if not unlisted.is_empty() { lines.push(how_to_check_list) }
      lines + ["to run late arrivals out of order, pass --allow-late"]
    }
    :stranded(consolidated, missing) => [
      "{consolidated} can only run whole, and these of its originals are needed but aren't in the "
        + "folder: {missing.map(number => "{number}").join(", ")}",
    ]
    :leader_blocked(leader, found) =>
      found.map(blocker => "{leader} is blocked: {blocker.message()}") + [how_to_go_ahead(leader)]
    :leader_running(leader, file) => ["{leader} is running {file}", how_to_go_ahead(leader)]
    :untried(leader, numbers) => numbers.map(
      number => "change {number} can't be made here by a script that was tried in {leader}"
    ) + [how_to_go_ahead(leader)]
    :too_few(applied) => ["that would undo more scripts than are applied ({applied})"]
    :no_undo(file) => ["{file} has no undo script, so nothing was undone"]
    :on_both_sides(consolidated, last) => [
      "{consolidated} can only be undone whole, and has changes on both sides of {last}, so "
        + "nothing was undone",
    ]
    :applied_after(late, to_undo) => [
      "{late} has to stay, but was applied after {to_undo}, so nothing was undone",
    ]
  }
}

fn Unlisted.message(self) -> Text {
  "{@file} is a late arrival: {@consolidated} would make a higher number first, and doesn't list it"
}

const how_to_resolve: Text =
  "check the environment, and then run: runonce resolve ENVIRONMENT FILE --as done|not-done"

const how_to_check_list: Text =
  "check that list first, since a forgotten original would be made twice"

fn how_to_go_ahead(leader: Str) -> Text { "to ignore {leader} this once, pass --ahead" }
