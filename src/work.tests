import ./morning { Morning }

fn just_published() -> Work {
  var session = Session.new()
  session.edit_docket((edit docket) => docket.add("A", none))
  session.group()
  Work { session, published: session.latest_calendar() }
}

test "work that's just been published has no changes, and its file is up to date" {
  work = just_published()
  expect not work.has_unpublished_changes() and not work.is_published_out_of_date()
}

test "a change that isn't printed is unpublished, but leaves the file up to date" {
  var work = just_published()
  work.session.set_morning(Morning { ..work.session.morning, capacity: 1 })
  expect work.has_unpublished_changes() and not work.is_published_out_of_date()
}

test "a change that's printed, or that withdraws the calendar, leaves the file out of date" {
  var work = just_published()
  deadline = each(11 * 60, 60)
  work.session.edit_docket((edit docket) => docket.set_deadline(0, deadline))
  expect work.has_unpublished_changes() and work.is_published_out_of_date()
}
