// What each command does.
import printf
import ./scripts

pub fn list(script_folder: Path) {
  for _, change in scripts.load(script_folder).changes { say(change.source.file) }
}

// File names and journals come from other people, so their control characters aren't printed.
fn say(line: Str) { Console.print(printf.replace_control_chars(line)) }
