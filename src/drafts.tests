import ./commands { Refusal }
import ./helpers { set_hours }
import ./plan { Shortage }

// A and B are co-defendants, B is due by 9:30, and the clerk has moved C since publishing.
fn sample() -> Work {
  var session = Session.new()
  session.set_morning(Morning { start: 9 * 60, slot_count: 2, capacity: 2 })
  session.edit_docket((edit docket) => {
    for number in ["A", "B", "C", "D"] { docket.add(number, none) }
    docket.set_language(0, "Haitian Creole")
    docket.join(0, 1)
    docket.set_deadline(1, 9 * 60 + 30)
  })

  session.group()
  session.move_cases([0, 0, 0, 1])
  published = session.latest_calendar()
  session.move_cases([0, 0, 1, 1])
  Work { session, published }
}

const sample_cases = `[{"number":"A","language":"Haitian Creole","hearing":0},`
  + `{"number":"B","deadline":570,"hearing":0},`
  + `{"number":"C","hearing":2},{"number":"D","hearing":3}]`

const sample_morning = `"morning":{"start":540,"slot_count":2,"capacity":2}`

const sample_text = `{"docket":{"cases":`
  + sample_cases
  + `,"next_hearing":4},`
  + sample_morning
  + `,"calendar":{`
  + sample_morning
  + `,"cases":`
  + sample_cases
  + `,"slots":[0,0,1,1]}`
  + `,"has_moves":true`
  + `,"published":{`
  + sample_morning
  + `,"cases":`
  + sample_cases
  + `,"slots":[0,0,0,1]}}`

test "a draft that's been written stays readable" { expect decode(sample_text) == sample() }

test "work reads back the same, with a calendar that's current, withdrawn or not yet made" {
  var work = sample()
  expect decode(encode(work)) == work

  work.session.edit_docket((edit docket) => docket.set_deadline(2, 60))
  expect work.session.stage is :withdrawn(_, _, _) and decode(encode(work)) == work

  work = Work.empty()
  expect decode(encode(work)) == work
}

test "a withdrawn calendar's delay reads back, unless it's more than the morning could have had" {
  var work = sample()
  work.session.delay(Morning { ..work.session.morning, start: 9 * 60 + 30 })
  expect work.session.pending_delay() == 30 and decode(encode(work)) == work
  expect decode(encode(work).replace(`"delay":30`, `"delay":571`)) fails :broken_rule
}

test "a calendar that was withdrawn before drafts had delays opens with none" {
  later = `"next_hearing":4},"morning":{"start":570`
  work = decode(sample_text.replace(`"next_hearing":4},"morning":{"start":540`, later))
  expect work.session.stage
    is :withdrawn(_, 0, Shortage { misfit: :no_slot_suits([0, 1]), blames_hours: false })
}

test "any number and language that can be typed reads back" (number: Text, language: Text) {
  words = spelling.read_words("{number} +{language}") catch Refusal(_) { return }
  spoken = languages.read_language(words[1..].join(" "), [], []) catch Refusal(_) { return }
  var work = sample()
  case_number = spelling.case_number(words[0])
  if work.session.docket.find(case_number) is none {
    work.session.edit_docket((edit docket) => docket.add(case_number, spoken))
  }

  expect decode(encode(work)) == work
  if spoken is some(name) { set_hours(edit work.session, name, 0, 1439) }
  expect decode(encode(work)) == work
}

test "every character that can be typed is accepted in a draft" {
  for code in 0..0x110000 {
    char = Char.of(u32(code)) else continue
    words = spelling.read_words("{char}") catch Refusal(_) { continue }
    word = words.first() else continue
    expect could_be_typed(Case { number: spelling.case_number(word), language: word, hearing: 0 })
  }
}

test "a draft that's cut short anywhere isn't whole" {
  for size in 0..sample_text.size { expect decode(sample_text[..size]) fails :not_whole }
}

table Edit    | from: Str                          | to: Str                              | flaw: Flaw {
  split       | `"slots":[0,0,1,1]`                | `"slots":[1,0,1,0]`                  | :broken_rule
  late        | `"slots":[0,0,1,1]`                | `"slots":[1,1,0,0]`                  | :broken_rule
  overfull    | `"slots":[0,0,1,1]`                | `"slots":[0,0,0,0]`                  | :broken_rule
  outside     | `"slots":[0,0,1,1]`                | `"slots":[0,0,1,2]`                  | :broken_rule
  no_slot     | `"slots":[0,0,1,1]`                | `"slots":[0,0,1]`                    | :broken_rule
  out_of_date | `"docket":{"cases":[{"number":"A"` | `"docket":{"cases":[{"number":"X"`   | :broken_rule
  repeated    | `"number":"D"`                     | `"number":"C"`                       | :not_whole
  small       | `"number":"D"`                     | `"number":"d"`                       | :not_whole
  two_words   | `"number":"D"`                     | `"number":"D E"`                     | :not_whole
  escape      | `Haitian`                          | `\u001b[2J`                          | :not_whole
  no_language | `Haitian Creole`                   | ""                                   | :not_whole
  misspelled  | `"deadline"`                       | `"dedline"`                          | :not_whole
  reused      | `"next_hearing":4`                 | `"next_hearing":3`                   | :not_whole
  overflowing | `"next_hearing":4`                 | `"next_hearing":9223372036854775807` | :not_whole
}

fn flaw_in(text: Str) -> Flaw? {
  _ = decode(text) catch flaw { return flaw }
  none
}

test "a draft that's been edited into something wrong is refused" {
  change = each(Edit.all)
  expect flaw_in(sample_text.replace(change.from, change.to)) == change.flaw
}

fn sample_with_hours() -> Work {
  var work = sample()
  set_hours(edit work.session, "Thai", 600, 660)
  set_hours(edit work.session, "Haitian Creole", 530, 580)
  work
}

test "hours read back, even if the cases don't fit them" {
  var work = sample_with_hours()
  expect work.session.stage is :current(_) and decode(encode(work)) == work

  work.published = work.session.latest_calendar()
  set_hours(edit work.session, "Haitian Creole", 570, 600)
  expect work.session.stage is :withdrawn(_, _, _) and decode(encode(work)) == work
}

table HoursEdit | from: Str                  | to: Str             | flaw: Flaw {
  arrives_late  | `"start":530`              | `"start":541`       | :broken_rule
  leaves_early  | `"end":580`                | `"end":569`         | :broken_rule
  backward      | `"end":660`                | `"end":600`         | :not_whole
  twice         | `"Thai"`                   | `"Haitian Creole"`  | :not_whole
  english       | `"Haitian Creole","start"` | `"English","start"` | :not_whole
  nameless      | `"Haitian Creole","start"` | `"","start"`        | :not_whole
  escape        | `"Thai"`                   | `"Thai\u001b[2J"`   | :not_whole
}

test "a draft whose hours are wrong, or are broken by its calendar, is refused" {
  change = each(HoursEdit.all)
  expect flaw_in(encode(sample_with_hours()).replace(change.from, change.to)) == change.flaw
}
