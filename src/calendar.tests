import ./morning { Hours }

const short_morning = Morning { start: 9 * 60, slot_count: 3, capacity: 2 }

// A and B are co-defendants, and C has to be heard by 10:00.
fn sample() -> Calendar {
  cases = [
    Case { number: "A", language: "Spanish", hearing: 0 },
    Case { number: "B", language: "Korean", hearing: 0 },
    Case { number: "C", deadline: 10 * 60, hearing: 1 },
    Case { number: "D", hearing: 2 },
  ]
  Calendar.new(short_morning, cases, [0, 0, 0, 1])
}

test "co-defendants count as one hearing" {
  expect sample().cases_in(0) == [0, 1, 2]
  expect sample().hearing_count(0) == 2
}

test "fair moves are made" {
  var calendar = sample()
  calendar.move_cases([2, 2, 0, 1])
  calendar.move_cases([2, 2, 1, 0])
  expect calendar.slots == [2, 2, 1, 0]
}

test "a move that breaks a rule is refused, and changes nothing" {
  var calendar = sample()
  expect calendar.move_cases([0, 1, 0, 1]) fails :split(0, 1)
  expect calendar.move_cases([0, 0, 2, 1]) fails :late(2)
  expect calendar.move_cases([0, 0, 0, 3]) fails :outside_morning(3)
  expect calendar.move_cases([0, 0, 0, 0]) fails :overfull(0)
  expect calendar == sample()
}

test "a slot has to end by the deadline" {
  expect is_in_time(short_morning, Case { number: "A", deadline: 600, hearing: 0 }, 1)
  expect not is_in_time(short_morning, Case { number: "A", deadline: 599, hearing: 0 }, 1)
  expect not is_in_time(short_morning, Case { number: "A", deadline: 0, hearing: 0 }, 0)
}

fn with_korean_hours(start: Int, end: Int) -> Morning {
  Morning { ..short_morning, hours: [Hours { language: "Korean", start, end }] }
}

test "a whole slot has to lie within the interpreter's hours" {
  [spanish, korean, english, _] = sample().cases else panic("there are four")
  expect has_interpreter(with_korean_hours(570, 600), korean, 1)
  expect not has_interpreter(with_korean_hours(571, 600), korean, 1)
  expect not has_interpreter(with_korean_hours(570, 599), korean, 1)
  expect has_interpreter(with_korean_hours(0, 1), each(spanish, english), 1)
}

test "a move that takes a co-defendant outside its interpreter's hours is refused" {
  var calendar = Calendar.new(with_korean_hours(540, 600), sample().cases, [0, 0, 0, 1])
  expect calendar.move_cases([2, 2, 0, 1]) fails :no_interpreter(1)
  calendar.move_cases([1, 1, 0, 2])
}
