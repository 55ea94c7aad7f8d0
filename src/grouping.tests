import random
import ./helpers { with_hours }
import ./interpreters
import ./morning { Minute, usual_morning }

// There are few of each, so that cases often share a language, a hearing or a deadline.
table Language | text: Str? {
  english      | none
  korean       | "Korean"
  spanish      | "Spanish"
  tagalog      | "Tagalog"
}

type Small = Int where 1 <= it <= 3

type HearingId = Int where 0 <= it <= 5

type QuarterHours = Int where 1 <= it <= 9

data Entry { language: Language, hearing: HearingId, due_after: QuarterHours? }

fn cases_of(entries: [Entry]) -> List<Case> {
  List.filled_by(entries.size, at => Case {
    number: "C{at}",
    language: entries[at].language.text,
    deadline: entries[at].due_after.map(quarters => Minute(9 * 60 + 15 * quarters)),
    hearing: entries[at].hearing,
  })
}

// Tries every slot for every hearing, and returns the fewest interpreter hours of any calendar that
// keeps the rules. It's written from the rules, and calls none of the program's code.
fn fewest_hours(morning: Morning, cases: [Case]) -> Int? {
  ids = Set.of(cases.map(case => case.hearing)).keys()
  slot_count = Int(morning.slot_count)
  var fewest: Int? = none
  for choice in 0..slot_count.pow(ids.size) {
    slots = List.filled_by(ids.size, index => choice / slot_count.pow(index) % slot_count)
    if slots.any(slot => slots.count(other => other == slot) > morning.capacity) { continue }

    var is_broken = false, booked_until = Map<Text, Int>(), hours = 0
    for slot in 0..slot_count {
      start = morning.start + 30 * slot
      for case in cases {
        if slots[ids.find(case.hearing) else panic("it's listed")] != slot { continue }
        if case.deadline is some(deadline) and start + 30 > deadline { is_broken = true }
        for given in morning.hours.filter(given => given.language == case.language) {
          if start < given.start or start + 30 > given.end { is_broken = true }
        }

        if case.language is some(language) and (booked_until.get(language) else 0) <= start {
          booked_until[language] = start + 60
          hours += 1
        }
      }
    }

    if not is_broken { fewest = min(fewest else hours, hours) }
  }

  fewest
}

fn hours_of(calendar: Calendar) -> Int { interpreters.total_hours(interpreters.book(calendar)) }

test "a calendar is found whenever there is one" (
  entries: List<Entry>,
  slot_count: Small,
  capacity: Small,
) {
  morning = Morning { start: 9 * 60, slot_count, capacity: u32(capacity) }
  cases = cases_of(entries)
  calendar = group(morning, cases) catch _ {
    expect fewest_hours(morning, cases) is none
    return
  }

  expect fewest_hours(morning, cases) is some(fewest) and fewest <= hours_of(calendar)
}

test "cases in one language are heard together, however they were entered" {
  cases = List.filled_by(12, at => {
    Case { number: "C{at}", language: Language.all[at % 4].text, hearing: at }
  })

  calendar = group(Morning { ..usual_morning, capacity: 3 }, cases)
  for at in 4..12 { expect calendar.slots[at] == calendar.slots[at % 4] }
  expect hours_of(calendar) == 3
}

test "a deadline comes before the grouping" {
  cases = [
    Case { number: "A", language: "Spanish", hearing: 0 },
    Case { number: "B", deadline: 10 * 60, hearing: 1 },
    Case { number: "C", language: "Spanish", deadline: 9 * 60 + 30, hearing: 2 },
  ]
  expect group(Morning { ..usual_morning, capacity: 1 }, cases).slots == [2, 1, 0]
}

test "a shortage says which cases don't fit" {
  morning = Morning { start: 9 * 60, slot_count: 2, capacity: 1 }
  free = List.filled_by(3, at => Case { number: "C{at}", hearing: at })
  expect group(morning, free) fails Shortage {
    misfit: :too_many_in([[0], [1], [2]], 0, 1),
    blames_hours: false,
  }

  expect group(morning, [free[0], Case { ..free[1], deadline: 569 }]) fails Shortage {
    misfit: :no_slot_suits([1]),
    blames_hours: false,
  }

  urgent = free.map(case => Case { ..case, deadline: 599 })
  expect group(morning, [free[0], urgent[1], urgent[2]]) fails Shortage {
    misfit: :too_many_in([[1], [2]], 0, 0),
    blames_hours: false,
  }
}

expect group(usual_morning, []).cases.is_empty()

fn random_entries(edit rng: random.Rng) -> List<Entry> {
  var entries = List<Entry>()
  for _ in 0..8 {
    entries.push(Entry {
      language: Language.all[rng.below(4)],
      hearing: rng.below(6),
      due_after: if rng.chance(0.25) { rng.between(2, 9) } else { none },
    })
  }

  entries
}

// The search doesn't promise the fewest hours, so this measures it on a fixed sample.
test "small dockets get the fewest hours possible" {
  var rng = random.new(each(0..100))
  cases = cases_of(random_entries(edit rng))
  morning = Morning {
    start: 9 * 60,
    slot_count: rng.between(4, 5),
    capacity: u32(rng.between(1, 2)),
  }

  hours: Int? = hours_of(group(morning, cases)) catch _ { none }
  expect hours == fewest_hours(morning, cases)
}

test "the same cases always get the same calendar" (entries: List<Entry>) {
  morning = Morning { ..usual_morning, capacity: 2 }
  cases = cases_of(entries)
  calendar = group(morning, cases) catch _ { return }
  expect group(morning, cases) == calendar
}

test "for the same hours, a language is kept together, and then heard early" {
  cases = [
    Case { number: "A", hearing: 0 },
    Case { number: "B", language: "Spanish", hearing: 1 },
    Case { number: "C", language: "Spanish", hearing: 2 },
  ]
  expect group(Morning { ..usual_morning, capacity: 2 }, cases).slots == [1, 0, 0]
}

test "a full morning is packed so that no language needs a second hour" {
  sizes = [8, 5, 3, 4, 2, 2]
  var cases = List<Case>()
  for turn in 0..8 {
    for language, size in sizes {
      if turn >= size { continue }
      deadline: Minute? = if language >= 4 and turn == 0 { 10 * 60 } else { none }
      cases.push(Case {
        number: "C{cases.size}",
        language: "L{language}",
        deadline,
        hearing: cases.size,
      })
    }
  }

  expect hours_of(group(usual_morning, cases)) == sizes.size
}

test "small dockets get the fewest hours that their interpreters' hours allow" {
  var rng = random.new(each(0..300)), periods = List<(Str, Int, Int)>()
  cases = cases_of(random_entries(edit rng))
  for language in ["Korean", "Spanish", "Tagalog"] {
    start = 8 * 60 + 30 + 15 * rng.below(8)
    if rng.chance(0.6) {
      periods.push((language, start, start + 15 * rng.between(4, 12)))
    }
  }

  morning =
    with_hours(Morning { start: 9 * 60, slot_count: 5, capacity: u32(rng.between(1, 2)) }, periods)
  hours: Int? = hours_of(group(morning, cases)) catch _ { none }
  expect hours == fewest_hours(morning, cases)
}

fn speaking(languages: [Str]) -> List<Case> {
  List.filled_by(languages.size, at => Case {
    number: "C{at}",
    language: languages[at],
    hearing: at,
  })
}

const single_file = Morning { start: 9 * 60, slot_count: 6, capacity: 1 }

test "the hours are only blamed if the cases would fit without them" {
  morning = with_hours(Morning { ..single_file, slot_count: 2 }, [("Mam", 0, 1)])
  var cases = speaking(["Mam", "Thai", "Thai"])
  expect group(morning, cases) fails Shortage {
    misfit: :too_many_in([[0], [1], [2]], 0, 1),
    blames_hours: false,
  }

  expect group(morning, cases[..2]) fails Shortage {
    misfit: :no_slot_suits([0]),
    blames_hours: true,
  }

  for edit case in cases { case.deadline = 599 }
  expect group(morning, cases[..2]) fails Shortage {
    misfit: :too_many_in([[0], [1]], 0, 0),
    blames_hours: false,
  }

  cases[1].deadline = 569
  expect group(morning, cases[..2]) fails Shortage {
    misfit: :no_slot_suits([1]),
    blames_hours: false,
  }
}

test "the first hearing that no slot suits is named, before any run that's too crowded" {
  morning = with_hours(single_file, [("Lao", 540, 570), ("Mam", 570, 600), ("Thai", 0, 1)])
  var cases = speaking(["Lao", "Lao", "Lao", "Thai", "Mam"])
  cases[4].hearing = 2
  expect group(morning, cases) fails Shortage { misfit: :no_slot_suits([2, 4]), blames_hours: true }
}

test "the shortest run that's too crowded is named, and then the earliest" {
  morning = with_hours(single_file, [("Lao", 540, 600), ("Mam", 630, 660), ("Thai", 690, 720)])
  var cases = speaking(["Thai", "Thai", "Lao", "Lao", "Lao", "Mam", "Mam", "Urdu"])
  cases[7].hearing = 5
  expect group(Morning { ..morning, slot_count: 7 }, cases) fails Shortage {
    misfit: :too_many_in([[5, 7], [6]], 3, 3),
    blames_hours: true,
  }
}
