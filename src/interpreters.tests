import ./docket { Case }
import ./morning { Hours, Minute, usual_morning }

test "a slot of co-defendants books each of their languages" {
  cases = [
    Case { number: "A", language: "Spanish", hearing: 0 },
    Case { number: "B", language: "Korean", hearing: 0 },
    Case { number: "C", language: "Spanish", hearing: 1 },
    Case { number: "D", hearing: 2 },
  ]
  bookings = book(Calendar.new(usual_morning, cases, [1, 1, 5, 0]))
  first_hour = Span { first_slot: 1, hours: 1 }
  expect bookings == [
    Booking { language: "Korean", spans: [first_hour] },
    Booking { language: "Spanish", spans: [first_hour, Span { first_slot: 5, hours: 1 }] },
  ]
  expect total_hours(bookings) == 3
}

test "hours that touch make one span" {
  expect spans_for([true, false, true, true, true]) == [Span { first_slot: 0, hours: 3 }]
  expect spans_for([false, false]).is_empty()
}

// Tries every set of starting slots. Bit n of a number stands for slot n.
fn fewest_hours(needed: Int, slot_count: Int) -> Int {
  var fewest = slot_count
  for starts in 0..(1 << slot_count) {
    if (needed & ~(starts | (starts << 1))) == 0 {
      fewest = min(fewest, bits_of(starts).count(b => b))
    }
  }

  fewest
}

fn bits_of(number: Int) -> List<Bool> { List.filled_by(8, bit => ((number >> bit) & 1) == 1) }

test "no booking takes more hours than it has to" {
  needed = each(0..256)
  expect spans_for(bits_of(needed)).sum(span => span.hours) == fewest_hours(needed, 8)
}

// Returns the blocks for Mam cases in these slots, as each one's start and hours.
fn mam_blocks(start: Minute, end: Minute, slots: [Slot]) -> List<(Int, Int)> {
  morning = Morning { ..usual_morning, hours: [Hours { language: "Mam", start, end }] }
  cases = List.filled_by(slots.size, at => Case { number: "C{at}", language: "Mam", hearing: at })
  blocks(morning, book(Calendar.new(morning, cases, slots))[0])
    .map(block => (block.start, block.hours))
}

test "a block that would run past its interpreter's hours starts just enough earlier" {
  expect mam_blocks(480, 600, [0]) == [(540, 1)]
  expect mam_blocks(480, 599, [0]) == [(539, 1)]
  expect mam_blocks(480, 570, [0]) == [(510, 1)]
  expect mam_blocks(480, 630, [0, 2]) == [(510, 2)]
}

test "a block never starts before its interpreter's hours, so it may still run over" {
  expect mam_blocks(530, 570, [0]) == [(530, 1)]
  expect mam_blocks(540, 630, [0, 2]) == [(540, 2)]
}

test "blocks that touch once one starts earlier are one" {
  expect mam_blocks(540, 660, [0, 3]) == [(540, 2)]
  expect mam_blocks(540, 661, [0, 3]) == [(540, 1), (601, 1)]
}
