table Comment | start: Str | end: Str {
  dashes      | "-- "      | ""
  hash        | "#"        | ""
  slashes     | "// "      | ""
  block       | "/* "      | "*/"
  markup      | "<!--"     | "-->"
}

table Space | text: Str {
  nothing   | ""
  one       | " "
  mixed     | "\t  "
  carriage  | " \r"
}

data Line { comment: Comment, numbers: List<Number>, has_commas: Bool, before: Space, after: Space }

fn Line.text(self) -> Text {
  list = @numbers.map(number => "{number}").join(if @has_commas { ", " } else { " " })
  "{@comment.start}runonce replaces: {list}{@before.text}{@comment.end}{@after.text}"
}

test "the originals are read back from any kind of comment" (lines: List<Line>) {
  expect listed_in(lines.map(line => line.text()).join("\nselect 1;\n"))
    == Set.of(lines.flat_map(line => line.numbers)).keys().sorted()
}

test "a list of originals may only be followed by the end of its comment" (line: Line) {
  extra = each("x", ";", "*", "/", "->", "*)", "* /", "*/ 4", "--> ,", "*/ -->", "--> */", "*/*/")
  expect listed_in(line.text() + extra) is none
}
