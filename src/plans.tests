// Returns the tiles that a plan visits, as column:row.
fn visited(text: Str) -> Text {
  plan = Plan.parse("plan", text)
  var tiles = List<Text>()
  for row in 0..plan.rows {
    for column in 0..plan.columns {
      if plan.visits(column, row) { tiles.push("{column}:{row}") }
    }
  }

  "{tiles.join(" ")} of {plan.columns} by {plan.rows}"
}

test "lines end in LF or CRLF, and the last needs no ending" {
  expect visited(".##{each("\n", "\r\n")}#..{each("", "\n", "\r\n")}") == "1:0 2:0 0:1 of 3 by 2"
}

fn problem_with(text: [u8]) -> Problem? {
  _ = Plan.parse("plan", text) catch refusal { return refusal.problem }
  none
}

test problem_with {
  "#"             => none
  "##.\n#x.\n#\n" => :other_character(2)
  "##.\n#\n#x.\n" => :other_length(2)
  "#\n##"         => :other_length(2)
  "\n#"           => :other_length(2)
  "#\n#\n\n"      => :other_length(3)
  "# \n# \n"      => :other_character(1)
  "\u{feff}#"     => :other_character(1)
  "#\r#"          => :other_character(1)
  "#\r\r\n"       => :other_character(1)
  "#\r\n#\r"      => :other_character(2)
  "..\n.x"        => :other_character(2)
  "..\n..\n"      => :nothing_planned
  "\n"            => :nothing_planned
  ""              => :nothing_planned
}

test "a byte that isn't text is a bad character like any other" {
  expect problem_with(['#', '\n', 0xff]) == :other_character(2)
}
