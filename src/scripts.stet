// Reads the script folder from the disk.
import io
import ./folder { Folder, Invalid }
import ./names

pub fn load(scripts: Path) -> Folder {
  var files = List<Text>()
  for entry in io.list(scripts) {
    if names.is_ignored(entry.name) { continue }

    // A subfolder may hold what the scripts include. But one with a script's name was probably
    // meant to run, so it's kept, and reading it fails.
    if entry.stat.kind is :folder and names.role_of(entry.name) is none {
      check_subfolder(scripts, entry.name)
    } else {
      files.push(entry.name)
    }
  }

  Folder.of(files, file => io.read("{scripts}/{file}"))
}

// Nothing in a subfolder ever runs, so nothing there may look as if it would.
fn check_subfolder(scripts: Path, subfolder: Str) {
  if names.begins_with_digit(subfolder) { fail Invalid.numbered_subfolder(subfolder) }

  for entry in io.walk("{scripts}/{subfolder}", below => not names.is_ignored(last_name(below))) {
    (name, path) = (last_name(entry.name), "{subfolder}/{entry.name}")
    if names.is_ignored(name) { continue }
    if entry.stat.kind is :folder {
      if names.begins_with_digit(name) { fail Invalid.numbered_subfolder(path) }
    } else if names.role_of(name) is not none {
      fail Invalid.in_subfolder(path.cut_last('/').0, name)
    }
  }
}

fn last_name(path: Str) -> Str { path.cut_last('/').1 else path }
