// The court's list of the day's case numbers, if the clerk has one. It lets a number complete
// before its case is added, and shows which cases have been left out.
import unicode
import ./commands { Refusal }
import ./docket { Docket }
import ./spelling

pub type Roster { numbers: Set<Text> }

fn is_line_break(char: Char) -> Bool { char is '\n'..='\r' | '\u{85}' | '\u{2028}' | '\u{2029}' }

// The first word of each line is a number, and the rest is ignored.
pub fn Roster.parse(contents: [u8]) -> Roster {
  text = contents.utf8() else fail Refusal { reason: "The list isn't UTF-8 text." }
  var numbers = Set<Text>()
  for line in unicode.split_where(text, is_line_break) {
    if spelling.read_words(line).first() is some(word) { numbers.add(spelling.case_number(word)) }
  }

  Roster { numbers }
}

pub fn Roster.missing_from(self, docket: Docket) -> List<Text> {
  added = Set.of(docket.cases.map(case => case.number))
  @numbers.keys().filter(number => not added.has(number))
}

// Names the cases that have been left out, if any have.
pub fn Roster.reminder(self, docket: Docket) -> Text? {
  missing = @missing_from(docket)
  if missing.is_empty() { none } else { "On the day's list, but not added: {missing.join(", ")}" }
}
