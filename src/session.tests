import ./helpers { set_hours }

fn Session.add(edit self, number: Str, language: Text?) {
  @edit_docket((edit docket) => docket.add(number, language))
}

fn Session.slots(self) -> List<Slot>? {
  if @stage is :current(calendar) { calendar.slots } else { none }
}

// Each slot holds two hearings, and the clerk has placed the cases by hand.
fn arranged() -> Session {
  var session = Session.new()
  session.set_morning(Morning { ..usual_morning, capacity: 2 })
  session.add("A", none)
  session.add("B", none)
  session.add("C", "Spanish")
  session.group()
  session.move_cases([0, 0, 4])
  session
}

test "a late case joins its interpreter, and the clerk's moves stand" {
  var session = arranged()
  session.add("D", "Spanish")
  expect session.slots() == [0, 0, 4, 4]
  session.edit_docket((edit docket) => docket.remove(0))
  expect session.slots() == [0, 4, 4]
}

test "a new deadline makes room for itself" {
  var session = arranged()
  session.edit_docket((edit docket) => docket.set_deadline(2, 9 * 60 + 30))
  expect session.slots() == [0, 1, 0]
}

test "new co-defendants come together" {
  var session = arranged()
  session.edit_docket((edit docket) => docket.join(1, 2))
  expect session.slots() == [0, 0, 0]
}

// A and B are co-defendants who are due by 10:00, and the slots until then are full.
fn crowded() -> Session {
  var session = Session.new()
  session.set_morning(Morning { ..usual_morning, capacity: 2 })
  for number in ["A", "B", "C", "D", "E"] { session.add(number, none) }
  session.edit_docket((edit docket) => docket.join(0, 1))
  for at in 0..2 {
    session.edit_docket((edit docket) => docket.set_deadline(at, 10 * 60))
  }

  session.group()
  session.move_cases([0, 0, 0, 1, 1])
  session
}

test "if another hearing has to move, the severed case stays if it then can" {
  var session = crowded()
  session.sever(1)
  expect session.slots() == [0, 0, 2, 1, 1]
}

test "a severed case moves if that spares a second hearing" {
  var session = crowded()
  session.edit_docket((edit docket) => docket.set_deadline(2, 10 * 60))
  session.sever(1)
  expect session.slots() == [0, 1, 0, 1, 2]
}

test "a shorter morning brings its last cases forward" {
  var session = arranged()
  session.set_morning(Morning { ..session.morning, slot_count: 2 })
  expect session.slots() == [0, 0, 1]
}

test "the slots shift with a start that changes by part of a slot" {
  var session = arranged()
  session.set_morning(Morning { ..session.morning, start: each(8 * 60 + 15, 9 * 60 + 45) })
  expect session.slots() == [0, 0, 4]
}

test "a calendar is withdrawn while a deadline can't be met, and then comes back" {
  var session = arranged()
  session.edit_docket((edit docket) => docket.set_deadline(2, 90))
  expect session.stage
    is :withdrawn(_, _, Shortage { misfit: :no_slot_suits([2]), blames_hours: false })
  session.edit_docket((edit docket) => docket.set_deadline(2, 13 * 60 + 30))
  expect session.slots() == [0, 0, 4]
}

test "new hours make room for themselves, and the hearing that was entered last gives way" {
  var session = arranged()
  session.move_cases([3, 3, 4])
  set_hours(edit session, "Spanish", 10 * 60 + 30, 11 * 60)
  expect session.slots() == [3, 0, 3]
}

test "the hearing that was entered last doesn't give way if its interpreter keeps it there" {
  var session = arranged()
  session.move_cases([3, 3, 4])
  session.edit_docket((edit docket) => docket.set_language(1, "Mam"))
  for language in ["Mam", "Spanish"] { set_hours(edit session, language, 10 * 60 + 30, 11 * 60) }
  expect session.slots() == [0, 3, 3]
}

test "a severed case stays if its interpreter keeps it there, and its former co-defendant moves" {
  var session = arranged()
  session.edit_docket((edit docket) => docket.join(1, 2))
  set_hours(edit session, "Spanish", 9 * 60, 9 * 60 + 30)
  session.sever(2)
  expect session.slots() == [0, 1, 0]
}

fn Session.delay_by(edit self, minutes: Size) {
  @delay(@morning.later_by(minutes) else panic("it ends before midnight"))
}

test "a delay takes every hearing along, and the clerk's moves stand" {
  var session = arranged()
  minutes = each(1, 20, 30, 60, 180, 719)
  session.delay_by(minutes)
  expect session.slots() == [0, 0, 4] and session.has_moves
  expect session.latest_calendar()?.morning.start == 9 * 60 + minutes
}

test "a hearing that a delay would make late is heard sooner, and the last one entered gives way" {
  var session = arranged()
  session.move_cases([0, 0, 1])
  session.edit_docket((edit docket) => docket.set_deadline(2, 10 * 60))
  session.delay_by(each(1, 30))
  expect session.slots() == [0, 1, 0]
}

test "a hearing that a delay would take past its interpreter's hours is the only one to move" {
  var session = arranged()
  set_hours(edit session, "Spanish", 11 * 60, 11 * 60 + 30)
  session.delay_by(30)
  expect session.slots() == [0, 0, 3]
}

test "a delay that leaves no calendar withdraws it, and it comes back delayed" {
  var session = arranged()
  session.edit_docket((edit docket) => docket.set_deadline(0, 9 * 60 + 30))
  session.delay_by(30)
  expect session.stage
    is :withdrawn(_, 30, Shortage { misfit: :no_slot_suits([0]), blames_hours: false })

  session.edit_docket((edit docket) => docket.set_deadline(0, none))
  expect session.slots() == [0, 0, 4]
}

test "a delay can bring a withdrawn calendar back, and takes its hearings along" {
  var session = arranged()
  session.move_cases([2, 3, 4])
  set_hours(edit session, "Spanish", 12 * 60, 13 * 60)
  expect session.stage is :withdrawn(_, _, _)
  session.delay_by(30)
  expect session.slots() == [2, 3, 5]
}

test "a delay after a new start counts, though the ones before it don't" {
  var session = arranged()
  session.move_cases([2, 3, 4])
  session.edit_docket((edit docket) => docket.set_deadline(0, 60))
  session.delay_by(120)
  session.set_morning(Morning { ..session.morning, start: 9 * 60 + 30 })
  session.delay_by(each(10, 30, 600))
  session.edit_docket((edit docket) => docket.set_deadline(0, none))
  expect session.slots() == [1, 2, 3]
}

type UsualSlot = Int where 0 <= it < 6

test "a change that breaks no rule moves nobody" (first: UsualSlot, second: UsualSlot) {
  var session = arranged()
  session.move_cases([first, second, (second + 1) % 6])
  session.edit_docket((edit docket) => docket.set_language(0, "Korean"))
  session.edit_docket((edit docket) => docket.set_deadline(1, 9 * 60 + 30 * (second + 1)))
  expect session.slots() == [first, second, (second + 1) % 6]
}
