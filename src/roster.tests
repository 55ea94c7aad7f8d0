table Gap  | text: Str {
  space    | " "
  tab      | "\t"
  no_break | "\u{a0}"
  hidden   | " \u{200b} "
}

table Break | text: Str {
  lf        | "\n"
  cr_lf     | "\r\n"
  cr        | "\r"
  page      | "\u{c}"
  unicode   | "\u{2028}"
}

// A line with no number is blank, apart from its margin.
data Line { margin: Gap?, number: u8?, title: List<(Gap, u8)>, end: Break }

test "the list has the number that starts each line, and nothing else" (lines: List<Line>) {
  var text = Text(), numbers = List<Text>()
  for line in lines {
    text.add(line.margin?.text else "")
    if line.number is some(number) {
      numbers.push_unique("CR-{number}")
      text.add("cr-{number}")
      for (gap, word) in line.title { text.add("{gap.text}CR-{word}") }
    }

    text.add(line.end.text)
  }

  expect Roster.parse(text).missing_from(Docket.new()) == numbers
}
