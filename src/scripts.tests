import system { FakeDisk }

with Fs, Disk, FileInfo, FileControl = FakeDisk.new()

table Subfolder | name: Str          | is_ignored: Bool | is_numbered: Bool {
  plain         | "billing"          | false            | false
  digit_inside  | "v2"               | false            | false
  dated         | "2027-01-06_users" | false            | true
  year          | "2027"             | false            | true
  hidden        | ".old"             | true             | false
  backup        | "2026~"            | true             | false
  readme        | "README.d"         | true             | false
}

table File | name: Str              | is_script: Bool {
  change   | "5_tax.sh"             | true
  undo     | "5_tax.undo.sh"        | true
  range    | "1-5_all"              | true
  repeat   | "views.repeat.sh"      | true
  both     | "views.undo.repeat.sh" | true
  helper   | "helpers.sql"          | false
  dated    | "2027.csv"             | false
  hidden   | ".views.repeat.sh"     | false
  backup   | "5_tax.sh~"            | false
  readme   | "README.repeat.md"     | false
}

// A file in a subfolder. `above` starts at the top.
data Nested { above: List<Subfolder>, file: File } where above.size > 0

fn Nested.should_be_refused(self) -> Bool {
  for subfolder in @above {
    if subfolder.is_ignored { return false }
    if subfolder.is_numbered { return true }
  }

  @file.is_script
}

fn check_tree(tree: [Nested]) {
  Fs.files["scripts/1_a.sh"] = []
  for nested in tree {
    path = nested.above.map(subfolder => subfolder.name).join("/")
    Fs.files["scripts/{path}/{nested.file.name}"] = []
  }

  at_fault = tree.filter(nested => nested.should_be_refused())
  found = load("scripts") catch folder.Invalid(e) {
    expect at_fault.any(nested => e.message().contains(" {nested.above[0].name}"))
    return
  }

  expect at_fault == []
  expect found.changes.size == 1 and found.undos.is_empty() and found.repeats.is_empty()
}

test "a script at any depth is refused unless a name hides it, and other files are passed over" {
  above = List.filled_by(each(1..=3), _ => each(Subfolder.all))
  check_tree([Nested { above, file: each(File.all) }])
}

test "any tree of subfolders is refused exactly if it may hide a script" (tree: List<Nested>) {
  check_tree(tree)
}

test "a subfolder that can't be read isn't taken for an empty one, unless it's ignored" {
  Fs.files["scripts/include/.old/5_tax.sh"] = []
  Fs.denied = ["scripts/include/.old/5_tax.sh"]  // Listing .old would have to look this up.
  expect load("scripts").changes.is_empty()

  Fs.files["scripts/include/new/5_tax.sh"] = []
  Fs.denied = [each("scripts/include", "scripts/include/new")]
  expect load("scripts") fails io.Error { reason: :denied, .. }
}
