// Helpers for the tests of the modules that use no ports.
import ./folder { Folder }

// Each entry is a file's name, which may be followed by "=" and its text.
pub fn folder_of(entries: [Str]) -> Folder {
  texts = Map.of(entries, entry => (copy entry.cut('=').0, copy (entry.cut('=').1 else "")))
  Folder.of(texts.keys(), file => copy texts[file].bytes)
}
