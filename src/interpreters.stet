// Books interpreters for a calendar. They are booked by the hour, from the start of any slot.
import ./calendar { Calendar }
import ./docket
import ./morning { Slot, slots_per_hour }

// An unbroken run of booked hours.
pub data Block { first_slot: Slot, hours: Int }
pub data Booking { language: Text, blocks: List<Block> }

pub spec fn covers(blocks: [Block], slot: Int) -> Bool {
  any block in blocks {
    block.first_slot <= slot < block.first_slot + 2 * block.hours
  }
}

fn Block.end_slot(self) -> Int { @first_slot + @hours * slots_per_hour }

// Returns the blocks that cover the slots in which one language is needed. Each hour starts as late
// as it can, which takes the fewest hours.
pub fn blocks_for(is_needed: [Bool]) -> List<Block> {
  claim every slot, needed in is_needed {
    if needed { covers(result, slot) }
  }

  var blocks = List<Block>(), slot = 0
  while slot < is_needed.size {
    if not is_needed[slot] {
      slot += 1
      continue
    }

    var block = Block { first_slot: slot, hours: 1 }
    while block.end_slot() < is_needed.size and is_needed[block.end_slot()] { block.hours += 1 }
    slot = block.end_slot()
    blocks.push(block)
  }

  blocks
}

fn slots_needing(calendar: Calendar, language: Str) -> List<Bool> {
  claim result.size == calendar.morning.slot_count
  claim every at, case in calendar.cases {
    if case.language == language { result[calendar.slots[at]] }
  }

  var is_needed = List.filled(calendar.morning.slot_count, false)
  for at, case in calendar.cases {
    if case.language == language { is_needed[calendar.slots[at]] = true }
  }

  is_needed
}

// Returns a booking for each language, in alphabetical order.
pub fn book(calendar: Calendar) -> List<Booking> {
  // Nobody is heard without their interpreter, whatever their co-defendants speak.
  claim every at, case in calendar.cases {
    if case.language is some(language) {
      any booking in result {
        booking.language == language and covers(booking.blocks, calendar.slots[at])
      }
    }
  }

  docket.languages_needed(calendar.cases).map(language => {
    Booking { language, blocks: blocks_for(slots_needing(calendar, language)) }
  })
}

pub fn total_hours(bookings: [Booking]) -> Int {
  bookings.sum(booking => booking.blocks.sum(block => block.hours))
}
