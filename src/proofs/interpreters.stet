// Why no booking could take fewer hours. Each booked hour starts in a slot that needs it, and those
// slots are at least an hour apart, so any other booking needs a different hour for each.
part of interpreters

// `starts` has the first slot of each hour in some other booking.
proof fn run_needs_its_hours(first: Int, hours: Int, starts: [Int]) {
  require hours >= 0
  require every hour in 0..hours { is_within_an_hour(starts, first + 2 * hour) }
  claim starts.count(start => start < first + 2 * hours - 1)
    >= starts.count(start => start < first - 1) + hours

  if hours > 0 { run_needs_its_hours(first, hours - 1, starts) }
}

proof fn spans_need_their_hours(spans: [Span], starts: [Int], end: Int) {
  require are_apart(spans)
  require every span in spans {
    span.first_slot + 2 * span.hours <= end
      and every hour in 0..span.hours { is_within_an_hour(starts, span.first_slot + 2 * hour) }
  }

  claim starts.count(start => start < end - 1) >= hours_in(spans)

  if spans.last() is some(last) {
    spans_need_their_hours(spans[..spans.size - 1], starts, last.first_slot)
    run_needs_its_hours(last.first_slot, last.hours, starts)
  }
}
