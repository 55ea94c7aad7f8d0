// Books interpreters for a calendar. They are booked by the hour, from the start of any slot, or
// earlier if they have to leave.
part proofs/interpreters

import ./calendar { Calendar }
import ./docket
import ./morning { Hours, Morning, Slot, slots_per_hour }

// An unbroken run of booked hours.
pub data Block { first_slot: Slot, hours: Int }
pub data Booking { language: Text, blocks: List<Block> }

// A block as it's printed, with its start in minutes since midnight.
pub data Visit { start: Int, hours: Int }

pub spec fn covers(blocks: [Block], slot: Int) -> Bool {
  any block in blocks {
    block.first_slot <= slot < block.first_slot + 2 * block.hours
  }
}

pub spec fn hours_in(blocks: [Block]) -> Int { blocks.sum(block => block.hours) }

// Whether each block is at least an hour long, and starts some time after the earlier ones end.
pub spec fn are_apart(blocks: [Block]) -> Bool {
  blocks.all(block => block.hours >= 1) and every i in 0..blocks.size {
    every j in 0..i {
      blocks[j].first_slot + 2 * blocks[j].hours < blocks[i].first_slot
    }
  }
}

pub spec fn needs(calendar: Calendar, language: Str, slot: Int) -> Bool {
  any at, case in calendar.cases { case.language == language and calendar.slots[at] == slot }
}

fn Block.end_slot(self) -> Int { @first_slot + @hours * slots_per_hour }

// Returns the blocks that cover the slots in which one language is needed. Each hour starts as late
// as it can, which takes the fewest hours.
pub fn blocks_for(is_needed: [Bool]) -> List<Block> {
  require is_needed.size <= 48  // the slots in a day
  claim never panics
  claim terminates
  claim hours_in(result) <= is_needed.size
  claim every slot, needed in is_needed {
    if needed { covers(result, slot) }
  }

  claim are_apart(result)
  claim every block in result {
    every hour in 0..block.hours { is_needed.get(block.first_slot + 2 * hour) == true }
  }

  var blocks = List<Block>(), slot = 0
  while slot < is_needed.size {
    invariant 0 <= slot <= is_needed.size + 1 and 2 * hours_in(blocks) <= slot
    invariant every block in blocks {
      block.first_slot + 2 * block.hours < slot
        or (block.first_slot + 2 * block.hours == slot and is_needed.get(slot) != true)
    }

    if not is_needed[slot] {
      slot += 1
      continue
    }

    var block = Block { first_slot: slot, hours: 1 }
    while block.end_slot() < is_needed.size and is_needed[block.end_slot()] { block.hours += 1 }
    slot = block.end_slot()
    blocks.push(block)
  }

  blocks
}

fn slots_needing(calendar: Calendar, language: Str) -> List<Bool> {
  claim result.size == calendar.morning.slot_count
  claim every slot, needed in result { needed == needs(calendar, language, slot) }

  var is_needed = List.filled(calendar.morning.slot_count, false)
  for at, case in calendar.cases {
    if case.language == language { is_needed[calendar.slots[at]] = true }
  }

  is_needed
}

// Returns a booking for each language, in alphabetical order.
pub fn book(calendar: Calendar) -> List<Booking> {
  // Nobody is heard without their interpreter, whatever their co-defendants speak.
  claim every at, case in calendar.cases {
    if case.language is some(language) {
      any booking in result {
        booking.language == language and covers(booking.blocks, calendar.slots[at])
      }
    }
  }

  // Each language is booked once, and each of its hours starts with a case that needs it.
  claim result.all_distinct(booking => booking.language)
  claim every booking in result { not booking.blocks.is_empty() and are_apart(booking.blocks) }
  claim every booking in result {
    every block in booking.blocks {
      every hour in 0..block.hours {
        needs(calendar, booking.language, block.first_slot + 2 * hour)
      }
    }
  }

  docket.languages_needed(calendar.cases).map(language => {
    Booking { language, blocks: blocks_for(slots_needing(calendar, language)) }
  })
}

pub fn Visit.end(self) -> Int { @start + 60 * @hours }

// Whether a visit lasts for all of the half-hour from `start`.
pub spec fn is_present(visits: [Visit], start: Int) -> Bool {
  visits.any(visit => visit.start <= start and start + 30 <= visit.start + 60 * visit.hours)
}

pub spec fn is_available(hours: Hours?, start: Int) -> Bool {
  if hours is some(given) { given.start <= start and start + 30 <= given.end } else { true }
}

// A visit never starts early, and only runs over if it starts as early as it can.
pub spec fn keeps_to(visit: Visit, hours: Hours) -> Bool {
  visit.start == hours.start
    or (visit.start > hours.start and visit.start + 60 * visit.hours <= hours.end)
}

// Returns when a booking's interpreter comes. A block that would run past the end of their hours
// starts earlier, though not before they're available, and joins the one before if they then touch.
pub fn visits(morning: Morning, booking: Booking) -> List<Visit> {
  claim result.sum(visit => visit.hours) == hours_in(booking.blocks)
  claim if are_apart(booking.blocks) and morning.hours_of(booking.language) is some(hours) {
    every visit in result { keeps_to(visit, hours) }
  }

  // No slot that the interpreter is available for is left uncovered.
  claim every slot: Slot {
    if are_apart(booking.blocks)
        and covers(booking.blocks, slot)
        and is_available(morning.hours_of(booking.language), morning.start + 30 * slot) {
      is_present(result, morning.start + 30 * slot)
    }
  }

  available = morning.hours_of(booking.language)
  var found = List<Visit>()
  for block in booking.blocks {
    invariant if are_apart(booking.blocks) { found.all(visit => visit.hours >= 1) }

    var start = morning.start_of(block.first_slot)
    if available is some(hours) {
      start = max(hours.start, min(start, hours.end - 60 * block.hours))
    }

    if edit found.last() is some(previous) and previous.end() == start {
      previous.hours += block.hours
    } else {
      found.push(Visit { start, hours: block.hours })
    }
  }

  found
}

// Nobody is heard before their interpreter has come or after they've gone, wherever a block starts.
pub proof fn is_there_for_every_case(calendar: Calendar, at: Size, booking: Booking) {
  require at < calendar.cases.size, calendar.cases[at].language == booking.language
  require book(calendar).has(booking)
  claim is_present(
    visits(calendar.morning, booking),
    calendar.morning.start + 30 * calendar.slots[at],
  )
}

// Whether a slot is in one of the hours that begin at `starts`.
pub spec fn is_within_an_hour(starts: [Int], slot: Int) -> Bool {
  starts.any(start => start <= slot < start + 2)
}

// The court pays for no hour that it could do without: any other hours that serve a language's
// cases, in the slots that they have, are at least as many.
pub proof fn books_the_fewest_hours(calendar: Calendar, booking: Booking, starts: [Int]) {
  require book(calendar).has(booking)
  require every at, case in calendar.cases {
    if case.language == booking.language { is_within_an_hour(starts, calendar.slots[at]) }
  }

  claim hours_in(booking.blocks) <= starts.size

  last = booking.blocks[booking.blocks.size - 1]
  blocks_need_their_hours(booking.blocks, starts, last.first_slot + 2 * last.hours)
}

pub fn total_hours(bookings: [Booking]) -> Int {
  claim result == bookings.sum(booking => hours_in(booking.blocks))

  bookings.sum(booking => booking.blocks.sum(block => block.hours))
}
