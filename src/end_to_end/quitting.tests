// Leaving a terminal, and the warning that comes before work is discarded.
import server/scenarios
import ./driver { drafting, pasted, press, screen, start_at_terminal, with_tool }

test "at a terminal, it takes two quits in a row to discard work" with scenarios {
  quit = each("quit\r", "\u{4}")
  with_tool(() => {
    app = start_at_terminal("")
    press(app, "add A\rgroup\rpublish\ry\rcustody A 11:00\r", "in custody, by 11:00")
    press(app, quit, "Quit again to discard them.")
    press(app, "list\r", "1 case on the docket.")
    app.type_text(quit)
    expect app.wait_for_exit(1s) is none
    app.type_text(quit)
    expect app.wait_for_exit(1s) == 0
  })
}

test "a move, or a calendar that's withdrawn, is work that a quit warns about" with scenarios {
  change = each(("move A 10:00\r", "A is now in"), ("custody A 9:00\r", "is withdrawn"))
  with_tool(() => {
    app = start_at_terminal("")
    press(app, "add A\rgroup\rpublish\ry\r", "Published to calendar.txt.")
    press(app, change.0, change.1)
    press(app, "quit\r", "Quit again to discard them.")
  })
}

test "a mistyped command between two quits means that they aren't in a row" with scenarios {
  mistake = each(("pubish\r", "There's no command"), ("quit now\r", "Usage: quit"))
  with_tool(() => {
    app = start_at_terminal("")
    press(app, "add A\rquit\r", "Quit again to discard them.")
    press(app, mistake.0, mistake.1)
    app.type_text("quit\r")
    expect app.wait_for_exit(1s) is none
  })
}

test "an empty line between two quits means that they aren't in a row" with scenarios {
  with_tool(() => {
    app = start_at_terminal("")
    press(app, "add A\rquit\r", "Quit again to discard them.")
    app.type_text("\rquit\r")
    expect app.wait_for_exit(1s) is none
  })
}

// What a clerk might do at the prompt, short of publishing.
table Gesture | keys: Text            | is_quit: Bool {
  quit        | "quit\r"              | true
  ctrl_d      | "\u{4}"               | true
  enter       | "\r"                  | false
  spaces      | "  \r"                | false
  typo        | "pubish\r"            | false
  command     | "list\r"              | false
  abandoned   | "publ\u{3}"           | false
  canceled    | "publish\r\u{4}"      | false
  empty_paste | pasted("\r\r") + "\r" | false
}

test "whatever the clerk does, unpublished work is only discarded by two quits in a row" (
  gestures: [Gesture; 5],
) with scenarios {
  with_tool(() => {
    app = start_at_terminal("")
    press(app, "add A\rgroup\rquit\r", "Quit again to discard them.")
    var was_quit = true
    for gesture in gestures {
      app.type_text(gesture.keys)
      is_over = was_quit and gesture.is_quit
      expect app.wait_for_exit(1s) == if is_over { 0 } else { none }
      if is_over { break }
      was_quit = gesture.is_quit
    }
  })
}

test "at a terminal, one quit leaves once the work is saved" with scenarios {
  quit = each("quit\r", "\u{4}")
  with_tool(() => {
    for keys in ["add A\r", ""] {
      app = start_at_terminal("--draft day.draft")
      app.type_text("{keys}{quit}")
      expect app.wait_for_exit(1s) == 0 and not screen(app).contains("Quit again")
    }

    expect drafting([]).stdout == "Opened day.draft: 1 case.\n"
  })
}

test "at a terminal, a quit warns if the draft couldn't be saved" with scenarios {
  with_tool(() => {
    app = start_at_terminal("--draft nowhere/day.draft")
    press(app, "add A\r", "Your work isn't saved")
    press(app, "quit\r", "Quit again to discard them.")
  })
}

test "a terminal that closes ends the program" with scenarios {
  with_tool(() => {
    app = start_at_terminal("")
    press(app, "add A\r", "A  English")
    app.close_input()
    expect app.wait_for_exit(10s) is not none
  })
}
