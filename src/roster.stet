// The court's list of the day's case numbers, if the clerk has one. It lets a number complete
// before its case is added, and shows which cases have been left out.
import ./commands
import ./docket { Docket }

pub type Roster { numbers: Set<Text> }

// Reads numbers that are separated by spaces or line breaks.
pub fn Roster.parse(text: [u8]) -> Roster {
  words = commands.read_words(text)
  Roster { numbers: Set.of(words.map(word => commands.case_number(word))) }
}

pub fn Roster.missing_from(self, docket: Docket) -> List<Text> {
  added = Set.of(docket.cases.map(case => case.number))
  @numbers.keys().filter(number => not added.has(number))
}
