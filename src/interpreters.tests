import ./docket { Case }
import ./morning { usual_morning }

test "a slot of co-defendants books each of their languages" {
  cases = [
    Case { number: "A", language: "Spanish", hearing: 0 },
    Case { number: "B", language: "Korean", hearing: 0 },
    Case { number: "C", language: "Spanish", hearing: 1 },
    Case { number: "D", hearing: 2 },
  ]
  bookings = book(Calendar.new(usual_morning, cases, [1, 1, 5, 0]))
  first_hour = Block { first_slot: 1, hours: 1 }
  expect bookings == [
    Booking { language: "Korean", blocks: [first_hour] },
    Booking { language: "Spanish", blocks: [first_hour, Block { first_slot: 5, hours: 1 }] },
  ]
  expect total_hours(bookings) == 3
}

test "hours that touch make one block" {
  expect blocks_for([true, false, true, true, true]) == [Block { first_slot: 0, hours: 3 }]
  expect blocks_for([false, false]).is_empty()
}

// Tries every set of starting slots. Bit n of a number stands for slot n.
fn fewest_hours(needed: Int, slot_count: Int) -> Int {
  var fewest = slot_count
  for starts in 0..(1 << slot_count) {
    if (needed & ~(starts | (starts << 1))) == 0 {
      fewest = min(fewest, bits_of(starts).count(b => b))
    }
  }

  fewest
}

fn bits_of(number: Int) -> List<Bool> { List.filled_by(8, bit => ((number >> bit) & 1) == 1) }

test "no booking takes more hours than it has to" {
  needed = each(0..256)
  expect blocks_for(bits_of(needed)).sum(block => block.hours) == fewest_hours(needed, 8)
}
