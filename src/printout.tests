test "the calendar lists each slot's cases, and then the interpreter blocks" {
  cases = [
    Case { number: "CR-1", language: "Spanish", hearing: 0 },
    Case { number: "CR-22", deadline: 10 * 60, hearing: 1 },
    Case { number: "CR-3", language: "Vietnamese", deadline: 11 * 60, hearing: 0 },
    Case { number: "CR-4", language: "Korean", hearing: 2 },
    Case { number: "CR-5", hearing: 3 },
  ]
  morning = Morning { start: 9 * 60, slot_count: 4, capacity: 2 }
  expect calendar_text(Calendar.new(morning, cases, [0, 0, 0, 3, 1])) == """
    Morning calendar, 09:00-11:00

    09:00-09:30  interpreters: Spanish, Vietnamese
      CR-1   Spanish     co-defendant in CR-1 et al.
      CR-3   Vietnamese  co-defendant in CR-1 et al.; in custody, by 11:00
      CR-22  English     in custody, by 10:00
    09:30-10:00  no interpreter
      CR-5   English
    10:00-10:30  open
    10:30-11:00  interpreters: Korean
      CR-4   Korean

    Interpreter blocks: 3 hours
      09:00-10:00  Spanish     1 hour
      09:00-10:00  Vietnamese  1 hour
      10:30-11:30  Korean      1 hour
    """
}

test "a block may run past midnight" {
  morning = Morning { start: 23 * 60 + 15, slot_count: 1, capacity: 1 }
  calendar = Calendar.new(morning, [Case { number: "A", language: "Thai", hearing: 0 }], [0])
  expect calendar_text(calendar).ends_with("23:15-00:15  Thai  1 hour")
}
