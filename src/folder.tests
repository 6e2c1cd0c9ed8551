import ./fixtures { folder_of }

fn files_in_order(entries: [Str]) -> List<Text> {
  folder_of(entries).changes.values().map(change => change.source.file)
}

expect files_in_order(["10_c.sql", "1_a.sql", "9_b.sql"]) == ["1_a.sql", "9_b.sql", "10_c.sql"]
expect folder_of(["01_a.sql", "1_b.sql"]) fails Invalid.same_number("01_a.sql", "1_b.sql")
expect folder_of(["1_a.sql", "users.sql"]) fails Invalid.bad_name("users.sql")
expect checksum_of("abc") == "ba7816bf8f01cfea414140de5dae2223b00361a396177a9cb410ff61f20015ad"
expect folder_of(["1_a.sql", "2_a.undo.sql"]) fails Invalid.stray_undo("2_a.undo.sql")
expect folder_of(["1_a", "1_a.undo", "1_b.undo"]) fails Invalid.same_number("1_a.undo", "1_b.undo")

const one_two = "1-2_x=runonce replaces: 1 2"

expect files_in_order(["1_a", "2_b", one_two, "1-3_y=runonce replaces: 1 2 3"])
  == ["1-3_y", "1-2_x", "1_a", "2_b"]

test "a consolidated script's name and list have to agree" {
  text = each("", "runonce replaces: 1 2", "runonce replaces: 0 1 3", "runonce replaces: 1-3")
  expect folder_of(["1-3_x={text}"]) fails Invalid.bad_originals("1-3_x", _)
  expect folder_of(["3_x=runonce replaces: 1 2 3"]) fails Invalid.not_consolidated("3_x")
}

test "consolidated scripts may not partly overlap" {
  other = each("2-3_y=runonce replaces: 2 3", "1-3_y=runonce replaces: 1 3")
  expect folder_of([one_two, other]) fails Invalid.overlap(_, _)
  expect folder_of([one_two, "1-2_y=runonce replaces: 1 2"]) fails Invalid.same_number(_, _)
}

expect folder_of([one_two, "2_b.undo", "1-2_x.undo"]).undos.size == 2

// An undo script that has outlived its original isn't compared with the consolidated script's name.
expect folder_of([one_two, "2_other.undo"]).undos.size == 1

// What lies between two dots of a name.
table Part | text: Str {
  plain    | "a"
  capital  | "A"
  longer   | "ab"
  joined   | "a_a"
  empty    | ""
  undone   | "undone"
}

fn dotted(parts: [Part]) -> Text { parts.map(part => part.text).join(".") }

// The parts are those of each file's name after its number, up to any marker.
fn check_pair(undo_parts: [Part], script_parts: [Part]) {
  (number, text) = each(("1", ""), ("1-2", "runonce replaces: 1 2"))
  undo = "0{number}_{dotted(undo_parts)}.undo{each("", ".sql", ".undone")}"
  script = "{number}_{dotted(script_parts)}"
  is_accepted = (folder_of([undo, "{script}={text}"]).undos.size == 1) catch _ { false }
  expect is_accepted == (script_parts.first_items(undo_parts.size) == undo_parts)
}

test "an undo script is accepted exactly if its script's name begins with its own, part for part" (
  common: List<Part>,
  undo_part: Part,
  script_part: Part,
  extensions: List<Part>,
) {
  check_pair(common + [undo_part], common + [script_part] + extensions)
  check_pair([script_part] + common + [undo_part], [script_part] + common)
}

// What follows one of a name's dots.
table Marker   | text: Str | means: Str {
  undo         | "undo"    | "undo"
  upper_undo   | "UNDO"    | "undo"
  repeat       | "repeat"  | "repeat"
  title_repeat | "Repeat"  | "repeat"
  extension    | "sh"      | ""
  only_begins  | "undone"  | ""
}

test "a file that's marked undo is never run by apply, and one that's marked repeat never by undo" {
  stem = each("views", "undo", "repeat", "1_a", "1_undo")
  markers = List.filled_by(each(1..=4), _ => each(Marker.all))
  file = stem + markers.map(marker => ".{marker.text}").join("")
  meanings = markers.map(marker => marker.means)

  // The consolidated script gives any undo script something to undo.
  found = folder_of([one_two, file]) catch e {
    expect e.message().starts_with("{file} ")
    expect markers is not [:repeat] | [:repeat, :extension]
    return
  }

  if meanings.has("undo") { expect found.undos.size == 1 }
  if meanings.has("repeat") { expect found.repeats.size == 1 }
}
