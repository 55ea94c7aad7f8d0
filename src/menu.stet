// A menu that's searched by typing. extra/prompt's only ranks the names by the letters in them, and
// doesn't say what was typed, so it can't read a case number as the prompt does.
import screen_io { ScreenIo }
import unicode
import extra/fuzzy
import extra/term_ui as ui
import extra/tui
import ./commands { Refusal }
import ./spelling

// Typing searches the `name`, and the `line` describes it. `numbers` are the cases that it stands
// for, if any.
pub data Choice { name: Text, line: Text, numbers: List<Text> = [] }

// `left_out` has the numbers of the cases that no choice stands for.
pub data Menu { question: Text, choices: List<Choice>, left_out: List<Text> = [] }

const page_rows = 10

// Spells what's typed as a case number is kept. Returns none if the prompt would refuse it.
fn as_number(typed: Str) -> Text? {
  spelling.case_number(spelling.read_phrase(typed)) catch Refusal(_) { return none }
}

// Returns the choice that stands for a case, given its whole number.
pub fn Menu.find_case(self, typed: Str) -> Size? {
  number = try as_number(typed)
  @choices.find_where(choice => choice.numbers.has(number))
}

// Returns the choices that match what's typed, with the best first. A whole number is never taken
// for part of another.
fn Menu.search(self, typed: Str) -> List<Size> {
  number = as_number(typed) else return []
  if @left_out.has(number) { return [] }
  names = @choices.map(choice => choice.name)
  similar = fuzzy.query(number).best_match_indexes(names, names.size)
  exact = @find_case(typed) else return similar
  [exact] + similar.filter(at => at != exact)
}

// Marks the letters of a name that were typed.
fn highlighted(name: Str, typed: Str) -> List<tui.Run> {
  offsets = fuzzy.query(as_number(typed) else "").match_offsets(name)
  unicode.char_indices(name).map(((at, char)) => {
    is_typed = offsets.has(at)
    tui.Run { text: "{char}", style: tui.Style { bold: is_typed, underline: is_typed } }
  })
}

// `cursor` is a position in `found`, which has the choices that match what's `typed`.
type Search { typed: Text = "", found: List<Size>, cursor: Size = 0, answer: Size? = none }

fn Search.move_cursor(edit self, rows: Int) {
  if not @found.is_empty() { @cursor = (@cursor + rows).floor_mod(@found.size) }
}

fn Search.finish(edit self, menu: Menu, answer: Size?) {
  @answer = answer
  ui.print("{menu.question} {answer.map(at => menu.choices[at].name) else ""}")
  ui.quit()
}

fn Search.view(edit self, menu: Menu) {
  ui.row(gap: 1, () => {
    ui.text(menu.question, style: tui.Style { bold: true })
    is_entered = ui.text_input("search", edit @typed, width: :fit)
    if ui.has_changed("typed", @typed) { (@found, @cursor) = (menu.search(@typed), 0) }
    if is_entered and @found.get(@cursor) is some(at) { @finish(menu, at) }
    ui.label("{@found.size}/{menu.choices.size}", style: tui.Style { dim: true })
  })

  if ui.is_pressed(:up) or ui.is_pressed(:char('p'), mods: :ctrl) { @move_cursor(-1) }
  if ui.is_pressed(:down) or ui.is_pressed(:char('n'), mods: :ctrl) { @move_cursor(1) }
  if ui.is_pressed(:escape)
      or ui.is_pressed(:char('c'), mods: :ctrl)
      or ui.is_pressed(:char('d'), mods: :ctrl) {
    @finish(menu, none)
  }

  @cursor = ui.list(
    "found",
    @found.size,
    @cursor,
    takes_focus: false,
    height: :at_most(page_rows),
    row => {
      mark = tui.Run { text: if row == @cursor { "> " } else { "  " } }
      ui.styled_text([mark] + highlighted(menu.choices[@found[row]].name, @typed), wraps: false)
    },
  )
}

// Returns the position of a choice, or none if the clerk cancels.
pub fn Menu.select(self) -> Size? {
  // The lines aren't searched, or 9:30 would find the slot that ends then. So they go above.
  ScreenIo.write(@choices.map(choice => "{choice.line}\n").join(""))
  options = ui.Options { leaves_type_ahead: true, drops_stray_enter: true }
  var search = Search { found: List.filled_by(@choices.size, at => at) }
  _ = ui.run_without_undo(options, (edit provider) => with ui.View = edit provider {
    search.view(self)
  })

  search.answer
}
