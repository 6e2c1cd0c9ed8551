// Reads which changes a consolidated script stands in for. A range of numbers wouldn't do: once
// the originals are deleted, it couldn't tell a gap in the numbering from a late arrival.
import ./names { Number }

const keyword = "runonce replaces:"
const separators = ascii_set(" \t\r,")

// Returns the numbers that follow the keyword on any line, whatever kind of comment that line is.
// They're sorted, and none is repeated. Returns none if anything else follows the keyword, apart
// from the end of the comment.
pub fn listed_in(text: [u8]) -> List<Number>? {
  claim if result is some(listed) { listed.is_sorted() }

  var numbers = List<Number>()
  for line in text.split('\n') {
    (_, some(rest)) = line.cut_bytes(keyword) else continue
    for word in without_comment_end(try rest.utf8()).split_in(separators) {
      if not word.is_empty() { numbers.push(try names.parse_number(word)) }
    }
  }

  numbers.sort()
  numbers.dedup()
  numbers
}

fn without_comment_end(list: Str) -> Str {
  trimmed = list.trim_end()
  trimmed.strip_suffix("*/") else trimmed.strip_suffix("-->") else list
}

expect listed_in("-- runonce replaces: 003, 1\r\ncreate table a;\n# runonce replaces: 1 20")
  == [1, 3, 20]

expect listed_in("create table a;") == []
expect listed_in("-- runonce replaces: {each("1-20", "1 and 2", "-1")}") is none
