// Terms for the claims that each command makes its own change, and no other.
part of console

spec fn Desk.cases(self) -> [Case] { @work.session.docket.cases }

// Whether a command that names one case has made its change to the case `at`, and no other change.
spec fn is_changed_by(command: Command, before: [Case], after: [Case], at: Size) -> Bool {
  at < before.size and after.size <= before.size and match command {
    :language => at < after.size
      and after == before.with_item_at(at, Case { ..before[at], language: after[at].language })
    :custody => at < after.size
      and after[at].deadline is not none
      and after == before.with_item_at(at, Case { ..before[at], deadline: after[at].deadline })
    :release => after == before.with_item_at(at, Case { ..before[at], deadline: none })
    :sever => is_severed(before, after, at)
    :remove => after == before.without(at)
    else => false
  }
}

spec fn is_named(cases: [Case], at: Int, typed: Str) -> Bool {
  cases.get(at) is some(case) and case.number == spelling.case_number(typed)
}

spec fn is_carried_out(command: Command, operands: [Text], before: [Case], after: [Case]) -> Bool {
  match command {
    :add => operands.first() is some(typed)
      and after.last() is some(added)
      and is_added(before, after, spelling.case_number(typed), added.language)
    :join => any named: List<Size> {
      named.size == operands.size
        and (every i, at in named { is_named(before, at, operands[i]) })
        and is_joined(before, after, named)
    }
    :language | :custody | :release | :sever | :remove => operands.first() is some(typed)
      and any at in 0..before.size {
        is_named(before, at, typed) and is_changed_by(command, before, after, at)
      }
    else => after == before
  }
}

// Whether the morning is that much later, and so is every hearing unless that would break a rule.
spec fn is_delayed(before: Session, after: Session, minutes: Size) -> Bool {
  after.morning.start == before.morning.start + minutes
    and after.morning.slot_count == before.morning.slot_count
    and after.morning.capacity == before.morning.capacity
    and after.morning.hours == before.morning.hours
    and if before.stage is :current(was) and is_calendar(after.morning, was.cases, was.slots) {
      after.stage is :current(now) and now.slots == was.slots
    } else {
      true
    }
}
