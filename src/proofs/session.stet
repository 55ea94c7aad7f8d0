// Why severing a case moves no other. Either it has left co-defendants, and is the first to give
// way, or it had none, and the old slots still make a calendar.
part of session

spec fn is_alone(cases: [Case], at: Size) -> Bool {
  every other in 0..cases.size { other == at or not are_together(cases, other, at) }
}

proof fn parted_case_is_severed(was: Calendar, cases: [Case], at: Size) {
  require at < cases.size, is_severed(was.cases, cases, at), not is_alone(was.cases, at)
  require every case in was.cases { case.hearing != cases[at].hearing }
  claim adjusting.is_severed_since(was, cases, cases[at])

  prove every other, case in cases { adjusting.was_in(was, case, was.cases[other].hearing) }
  prove adjusting.is_parted(was, cases, was.cases[at].hearing)
}

proof fn lone_case_still_fits(was: Calendar, cases: [Case], at: Size) {
  require at < cases.size, is_severed(was.cases, cases, at), is_alone(was.cases, at)
  claim is_calendar(was.morning, cases, was.slots)

  prove every i in 0..cases.size {
    every j in 0..cases.size { are_together(cases, i, j) == are_together(was.cases, i, j) }
  }

  prove every slot in 0..was.morning.slot_count {
    hearings_in(cases, was.slots, slot) == hearings_in(was.cases, was.slots, slot)
  } by {
    count_same(
      range_list(0, cases.size),
      i => opens_hearing(cases, was.slots, slot, i),
      i => opens_hearing(was.cases, was.slots, slot, i),
    )
  }
}

proof fn gives_way_or_fits(stage: Stage, cases: [Case], at: Size) {
  require at < cases.size
  require if stage is :current(was) {
    is_severed(was.cases, cases, at) and was.cases.all(case => case.hearing != cases[at].hearing)
  }

  claim if stage is :current(was) {
    adjusting.is_severed_since(was, cases, cases[at]) or is_calendar(was.morning, cases, was.slots)
  }

  if stage is :current(was) {
    if is_alone(was.cases, at) {
      lone_case_still_fits(was, cases, at)
    } else {
      parted_case_is_severed(was, cases, at)
    }
  }
}
