test "the calendar lists each slot's cases, and then the interpreter blocks" {
  cases = [
    Case { number: "CR-1", language: "Spanish", hearing: 0 },
    Case { number: "CR-22", deadline: 10 * 60, hearing: 1 },
    Case { number: "CR-3", language: "Vietnamese", deadline: 11 * 60, hearing: 0 },
    Case { number: "CR-4", language: "Korean", hearing: 2 },
    Case { number: "CR-5", hearing: 3 },
  ]
  morning = Morning { start: 9 * 60, slot_count: 4, capacity: 2 }
  expect calendar_text(Calendar.new(morning, cases, [0, 0, 0, 3, 1])) == """
    Morning calendar, 09:00-11:00

    09:00-09:30  interpreters: Spanish, Vietnamese
      CR-1   Spanish     co-defendant in CR-1 et al.
      CR-3   Vietnamese  co-defendant in CR-1 et al.; in custody, by 11:00
      CR-22  English     in custody, by 10:00
    09:30-10:00  no interpreter
      CR-5   English
    10:00-10:30  open
    10:30-11:00  interpreters: Korean
      CR-4   Korean

    Interpreter blocks: 3 hours
      09:00-10:00  Spanish     1 hour
      09:00-10:00  Vietnamese  1 hour
      10:30-11:30  Korean      1 hour
    """
}

test "a block may run past midnight" {
  morning = Morning { start: 23 * 60 + 15, slot_count: 1, capacity: 1 }
  calendar = Calendar.new(morning, [Case { number: "A", language: "Thai", hearing: 0 }], [0])
  expect calendar_text(calendar).ends_with("23:15-00:15  Thai  1 hour")
}

// A, C and D are co-defendants, and the last two are due before the first slot ends.
fn explained(misfit: Misfit, blames_hours: Bool) -> Text {
  cases = [
    Case { number: "A", deadline: 600, hearing: 0 },
    Case { number: "B", hearing: 1 },
    Case { number: "C", deadline: 569, hearing: 0 },
    Case { number: "D", deadline: 500, hearing: 0 },
  ]
  morning = Morning { start: 9 * 60, slot_count: 2, capacity: 1 }
  explain_shortage(morning, cases, Shortage { misfit, blames_hours }).lines()[0]
}

test "a hearing that's due too early is named by the first of its cases that is" {
  expect explained(:no_slot_suits([0, 2, 3]), false)
    == "C has to be heard by 09:29, but the first slot ends at 09:30."
}

test "crowded cases are listed by hearing, or as they were entered if the hours are to blame" {
  crowded = Misfit.too_many_in([[0, 2, 3], [1]], 0, 0)
  expect explained(crowded, false).starts_with("A, C, D, B have to be heard by 09:30,")
  expect explained(crowded, true).starts_with("A, B, C, D have to be heard in 09:00-09:30,")
}
