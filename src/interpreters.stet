// Books interpreters for a calendar. They are booked by the hour, from the start of any slot, or
// earlier if they have to leave.
part proofs/interpreters

import ./calendar { Calendar }
import ./docket
import ./morning { Hours, Morning, Slot, slots_per_hour }

// An unbroken run of booked hours, counted from the start of a slot.
pub data Span { first_slot: Slot, hours: Int }
pub data Booking { language: Text, spans: List<Span> }

// A span as the clerk sees it, once it's fitted to its interpreter's hours. Its start is in minutes
// since midnight.
pub data Block { start: Int, hours: Int }

pub spec fn covers(spans: [Span], slot: Int) -> Bool {
  any span in spans { span.first_slot <= slot < span.first_slot + 2 * span.hours }
}

pub spec fn hours_in(spans: [Span]) -> Int { spans.sum(span => span.hours) }

// Whether each span is at least an hour long, and starts some time after the earlier ones end.
pub spec fn are_apart(spans: [Span]) -> Bool {
  spans.all(span => span.hours >= 1) and every i in 0..spans.size {
    every j in 0..i {
      spans[j].first_slot + 2 * spans[j].hours < spans[i].first_slot
    }
  }
}

pub spec fn needs(calendar: Calendar, language: Str, slot: Int) -> Bool {
  any at, case in calendar.cases { case.language == language and calendar.slots[at] == slot }
}

fn Span.end_slot(self) -> Int { @first_slot + @hours * slots_per_hour }

// Returns the spans that cover the slots in which one language is needed. Each hour starts as late
// as it can, which takes the fewest hours.
pub fn spans_for(is_needed: [Bool]) -> List<Span> {
  require is_needed.size <= 48  // the slots in a day
  claim never panics
  claim terminates
  claim hours_in(result) <= is_needed.size
  claim every slot, needed in is_needed {
    if needed { covers(result, slot) }
  }

  claim are_apart(result)
  claim every span in result {
    every hour in 0..span.hours { is_needed.get(span.first_slot + 2 * hour) == true }
  }

  var spans = List<Span>(), slot = 0
  while slot < is_needed.size {
    invariant 0 <= slot <= is_needed.size + 1 and 2 * hours_in(spans) <= slot
    invariant every span in spans {
      span.first_slot + 2 * span.hours < slot
        or (span.first_slot + 2 * span.hours == slot and is_needed.get(slot) != true)
    }

    if not is_needed[slot] {
      slot += 1
      continue
    }

    var span = Span { first_slot: slot, hours: 1 }
    while span.end_slot() < is_needed.size and is_needed[span.end_slot()] { span.hours += 1 }
    slot = span.end_slot()
    spans.push(span)
  }

  spans
}

fn slots_needing(calendar: Calendar, language: Str) -> List<Bool> {
  claim result.size == calendar.morning.slot_count
  claim every slot, needed in result { needed == needs(calendar, language, slot) }

  var is_needed = List.filled(calendar.morning.slot_count, false)
  for at, case in calendar.cases {
    if case.language == language { is_needed[calendar.slots[at]] = true }
  }

  is_needed
}

// Returns a booking for each language, in alphabetical order.
pub fn book(calendar: Calendar) -> List<Booking> {
  // Nobody is heard without their interpreter, whatever their co-defendants speak.
  claim every at, case in calendar.cases {
    if case.language is some(language) {
      any booking in result {
        booking.language == language and covers(booking.spans, calendar.slots[at])
      }
    }
  }

  // Each language is booked once, and each of its hours starts with a case that needs it.
  claim result.all_distinct(booking => booking.language)
  claim every booking in result { not booking.spans.is_empty() and are_apart(booking.spans) }
  claim every booking in result {
    every span in booking.spans {
      every hour in 0..span.hours {
        needs(calendar, booking.language, span.first_slot + 2 * hour)
      }
    }
  }

  docket.languages_needed(calendar.cases).map(language => {
    Booking { language, spans: spans_for(slots_needing(calendar, language)) }
  })
}

pub fn Block.end(self) -> Int { @start + 60 * @hours }

// Whether a block lasts for all of the half-hour from `start`.
pub spec fn is_present(blocks: [Block], start: Int) -> Bool {
  blocks.any(block => block.start <= start and start + 30 <= block.start + 60 * block.hours)
}

pub spec fn is_available(hours: Hours?, start: Int) -> Bool {
  if hours is some(given) { given.start <= start and start + 30 <= given.end } else { true }
}

// A block never starts early, and only runs over if it starts as early as it can.
pub spec fn keeps_to(block: Block, hours: Hours) -> Bool {
  block.start == hours.start
    or (block.start > hours.start and block.start + 60 * block.hours <= hours.end)
}

// Returns when a booking's interpreter comes. A span that would run past the end of their hours
// starts earlier, though not before they're available, and joins the one before if they then touch.
pub fn blocks(morning: Morning, booking: Booking) -> List<Block> {
  claim result.sum(block => block.hours) == hours_in(booking.spans)
  claim if are_apart(booking.spans) and morning.hours_of(booking.language) is some(hours) {
    every block in result { keeps_to(block, hours) }
  }

  // No slot that the interpreter is available for is left uncovered.
  claim every slot: Slot {
    if are_apart(booking.spans)
        and covers(booking.spans, slot)
        and is_available(morning.hours_of(booking.language), morning.start + 30 * slot) {
      is_present(result, morning.start + 30 * slot)
    }
  }

  available = morning.hours_of(booking.language)
  var found = List<Block>()
  for span in booking.spans {
    invariant if are_apart(booking.spans) { found.all(block => block.hours >= 1) }

    var start = morning.start_of(span.first_slot)
    if available is some(hours) {
      start = max(hours.start, min(start, hours.end - 60 * span.hours))
    }

    if edit found.last() is some(previous) and previous.end() == start {
      previous.hours += span.hours
    } else {
      found.push(Block { start, hours: span.hours })
    }
  }

  found
}

// Nobody is heard before their interpreter has come or after they've gone, wherever a block starts.
pub proof fn is_there_for_every_case(calendar: Calendar, at: Size, booking: Booking) {
  require at < calendar.cases.size, calendar.cases[at].language == booking.language
  require book(calendar).has(booking)
  claim is_present(
    blocks(calendar.morning, booking),
    calendar.morning.start + 30 * calendar.slots[at],
  )
}

// Whether a slot is in one of the hours that begin at `starts`.
pub spec fn is_within_an_hour(starts: [Int], slot: Int) -> Bool {
  starts.any(start => start <= slot < start + 2)
}

// The court pays for no hour that it could do without: any other hours that serve a language's
// cases, in the slots that they have, are at least as many.
pub proof fn books_the_fewest_hours(calendar: Calendar, booking: Booking, starts: [Int]) {
  require book(calendar).has(booking)
  require every at, case in calendar.cases {
    if case.language == booking.language { is_within_an_hour(starts, calendar.slots[at]) }
  }

  claim hours_in(booking.spans) <= starts.size

  last = booking.spans[booking.spans.size - 1]
  spans_need_their_hours(booking.spans, starts, last.first_slot + 2 * last.hours)
}

pub fn total_hours(bookings: [Booking]) -> Int {
  claim result == bookings.sum(booking => hours_in(booking.spans))

  bookings.sum(booking => booking.spans.sum(span => span.hours))
}
