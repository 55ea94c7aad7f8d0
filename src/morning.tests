expect parse_time("9:30") == 570
expect parse_time("23:59") == 1439
expect usual_morning.slot_name(5) == "11:30-12:00"

test "every time reads back as it was printed" {
  minute = each(0..minutes_per_day)
  expect parse_time(format_time(minute)) == minute
}

test "only hours and minutes on the 24-hour clock are a time" {
  text =
    each("", "9", "9:5", "9:60", "24:00", "-1:00", "9:+5", ":30", "009:00", "9:00pm", "9:00:00")
  expect parse_time(text) is none
}

test "a morning is made of whole slots" {
  expect Morning.between(540, 720, 4) == usual_morning
  expect Morning.between(540, each(500, 540, 569, 571), 4) is none
}

test "a later morning is as long, and ends before midnight" {
  expect usual_morning.later_by(45) == Morning.between(585, 765, 4)
  expect usual_morning.later_by(719)?.end() == 23 * 60 + 59
  expect usual_morning.later_by(each(720, 1440, Size.largest())) is none
}

test "a language has one period, and the order of setting them leaves no trace" {
  mam = Hours { language: "Mam", start: 600, end: 690 }
  thai = Hours { language: "Thai", start: 0, end: 1 }
  var morning = usual_morning
  morning.set_hours("Thai", thai)
  morning.set_hours("Mam", Hours { ..mam, start: 540 })
  morning.set_hours("Mam", mam)
  expect morning == Morning { ..usual_morning, hours: [mam, thai] }

  morning.set_hours("Mam", none)
  expect morning.hours_of("Mam") is none and morning.hours_of("Thai") == thai
}
