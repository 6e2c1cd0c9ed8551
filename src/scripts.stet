// Reads the script folder from the disk.
import io
import ./folder { Folder }
import ./names

pub fn load(scripts: Path) -> Folder {
  var files = List<Text>()
  for entry in io.list(scripts) {
    // A subfolder may hold what the scripts include. But one with a script's name was probably
    // meant to run, so it's kept, and reading it fails.
    is_for_includes = entry.stat.kind is :folder and names.role_of(entry.name) is none
    if not names.is_ignored(entry.name) and not is_for_includes { files.push(entry.name) }
  }

  Folder.of(files, file => io.read("{scripts}/{file}"))
}
