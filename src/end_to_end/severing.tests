// Who moves when a case is severed from its co-defendants.
import server/scenarios { CommandResult }
import ./driver { expect_ending, typing, with_tool }

// With A and B as one hearing, they and C fill the first slot.
const full_slot = "morning 9:00 10:30 2\nadd A Spanish\nadd B Korean\nadd C Spanish\njoin A B"

test "a case that's severed in a full slot is the only one to move" with scenarios {
  with_tool(() => {
    expect_ending(typing([full_slot, "group", "sever B", "show"]), """
      B  Korean
      B is now in the 09:30-10:00 slot.
      Morning calendar, 09:00-10:30

      09:00-09:30  interpreters: Spanish
        A  Spanish
        C  Spanish
      09:30-10:00  interpreters: Korean
        B  Korean
      10:00-10:30  open

      Interpreter blocks: 2 hours
        09:00-10:00  Spanish  1 hour
        09:30-10:30  Korean   1 hour
      """)
  })
}

test "if a severed case's deadline keeps it in a full slot, its former co-defendant moves"
    with scenarios {
  with_tool(() => {
    expect_ending(
      typing([full_slot, "custody B 9:30", "group", "sever B"]),
      "B  Korean  in custody, by 09:30\nA is now in the 09:30-10:00 slot.",
    )
  })
}

test "severing only moves another hearing if neither of the parted cases can move" with scenarios {
  with_tool(() => {
    expect_ending(
      typing([full_slot, "custody A 9:30", "custody B 9:30", "group", "sever B"]),
      "B  Korean  in custody, by 09:30\nC is now in the 09:30-10:00 slot.",
    )
  })
}

test "severing a case that has no co-defendants changes nothing" with scenarios {
  with_tool(() => {
    published = "morning 9:00 10:00\nadd A Spanish\nadd B Spanish\ngroup\npublish\ny"
    expect_ending(typing([published, "sever A", "show", "move B 9:30", "sever A"]), """
      Published to calendar.txt.
      A  Spanish
      Morning calendar, 09:00-10:00

      09:00-09:30  interpreters: Spanish
        A  Spanish
        B  Spanish
      09:30-10:00  open

      Interpreter blocks: 1 hour
        09:00-10:00  Spanish  1 hour
      B is now in the 09:30-10:00 slot.
      The published calendar is out of date.
      A  Spanish
      """)
  })
}

test "a severed case also gives way when a withdrawn calendar comes back" with scenarios {
  severed = each("A", "B")
  with_tool(() => {
    expect_ending(
      typing([full_slot, "morning 9:00 9:30", "group", "sever {severed}", "morning 9:00 10:00"]),
      "The cases fit again, so the calendar is back.\n{severed} is now in the 09:30-10:00 slot.",
    )
  })
}

test "a case that has a new hearing for another reason isn't taken for a severed one"
    with scenarios {
  meanwhile = each("add X\njoin X C", "add X\nremove C\nadd C Spanish\nremove X", "sever C")
  with_tool(() => {
    result =
      typing([full_slot, "morning 9:00 9:30", "group\nsever B", meanwhile, "morning 9:00 10:00"])
    expect result.stdout.contains("is back.\nB is now in the 09:30-10:00 slot.\n")
    expect not result.stdout.contains("C is now in the 09:30")
  })
}

test "the slots that a severing leaves shift with the morning" with scenarios {
  with_tool(() => {
    input = [
      "morning 9:00 10:30 2",
      "add A Spanish",
      "add B Korean",
      "add C Spanish",
      "join A B",
      "custody A 9:30",
      "custody B 9:30",
      "group",
      "sever B",
      "morning 8:45 10:15",
    ]
    stdout = """
      The morning is 09:00-10:30, up to 2 hearings in a slot.
      A  Spanish
      B  Korean
      C  Spanish
      A  Spanish  co-defendant in A et al.
      B  Korean   co-defendant in A et al.
      A  Spanish  co-defendant in A et al.; in custody, by 09:30
      B  Korean   co-defendant in A et al.
      A  Spanish  co-defendant in A et al.; in custody, by 09:30
      B  Korean   co-defendant in A et al.; in custody, by 09:30
      Morning calendar, 09:00-10:30

      09:00-09:30  interpreters: Korean, Spanish
        A  Spanish  co-defendant in A et al.; in custody, by 09:30
        B  Korean   co-defendant in A et al.; in custody, by 09:30
        C  Spanish
      09:30-10:00  open
      10:00-10:30  open

      Interpreter blocks: 2 hours
        09:00-10:00  Korean   1 hour
        09:00-10:00  Spanish  1 hour
      B  Korean  in custody, by 09:30
      C is now in the 09:30-10:00 slot.
      The morning is 08:45-10:15, up to 2 hearings in a slot.
      A is now in the 08:45-09:15 slot.
      B is now in the 08:45-09:15 slot.
      C is now in the 09:15-09:45 slot.

      """
    expect typing(input) == CommandResult { stdout }
  })
}
