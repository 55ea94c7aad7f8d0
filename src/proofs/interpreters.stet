// Why no booking could take fewer hours. Each booked hour starts in a slot that needs it, and those
// slots are at least an hour apart, so any other booking needs a different hour for each.
part of interpreters

// `starts` has the first slot of each hour in some other booking.
proof fn run_needs_its_hours(first: Int, hours: Int, starts: [Int]) {
  require hours >= 0
  require every hour in 0..hours { is_within_an_hour(starts, first + 2 * hour) }
  claim starts.count(start => start < first + 2 * hours - 1)
    >= starts.count(start => start < first - 1) + hours

  if hours > 0 { run_needs_its_hours(first, hours - 1, starts) }
}

proof fn blocks_need_their_hours(blocks: [Block], starts: [Int], end: Int) {
  require are_apart(blocks)
  require every block in blocks {
    block.first_slot + 2 * block.hours <= end
      and every hour in 0..block.hours { is_within_an_hour(starts, block.first_slot + 2 * hour) }
  }

  claim starts.count(start => start < end - 1) >= hours_in(blocks)

  if blocks.last() is some(last) {
    blocks_need_their_hours(blocks[..blocks.size - 1], starts, last.first_slot)
    run_needs_its_hours(last.first_slot, last.hours, starts)
  }
}
