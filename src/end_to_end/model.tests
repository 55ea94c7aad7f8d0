// A plain model of the console, written from SPEC.md and NOTES.md. It types each step into the
// running program and checks the reply, the docket, the calendar and the published file. It calls
// none of the program's code. Times are minutes since midnight.
import random
import server/scenarios { HostProcess, read_file, start_command }

// Few cases, languages and times, so that the steps often meet.
pub table Number | text: Str {
  a              | "A"
  b              | "B"
  c              | "C"
  d              | "D"
  e              | "E"
}

pub table Spoken | text: Str {
  english        | "English"
  korean         | "Korean"
  thai           | "Thai"
}

pub table Deadline  | minute: Int {
  first_slot        | 9 * 60 + 30
  almost_ten        | 9 * 60 + 59
  half_past_ten     | 10 * 60 + 30
  quarter_to_eleven | 10 * 60 + 45
}

pub table Answer | text: Str {
  yes            | "y"
  no             | "n"
  blank          | ""
  unclear        | "1"
}

pub type Position = Int where 0 <= it <= 3

pub type Count = Int where 1 <= it <= 4

// The longest ends a morning of four slots from 9:00 just at midnight.
pub table Delay  | minutes: Int {
  zero           | 0
  ten_minutes    | 10
  twenty_minutes | 20
  half_an_hour   | 30
  an_hour        | 60
  all_day        | 13 * 60
}

// An interpreter's hours, which may start before the morning and needn't line up with its slots.
pub type Tens = Int where 0 <= it <= 11

pub data Hours { tens_after_half_past_eight: Tens, extra_tens: Tens }

// A move answers whether co-defendants go too, and picks from the menu of trades, where 0 cancels.
pub type Step =
  | add(Number, Spoken)
  | language(Number, Spoken)
  | join(Number, Number)
  | sever(Number)
  | custody(Number, Deadline)
  | release(Number)
  | remove(Number)
  | morning(quarters_after_nine: Position, slot_count: Count, capacity: Count)
  | delay(Delay)
  | interpreter(Spoken, Hours?)
  | move(Number, slot: Position, Answer, trade: Position)
  | group(Answer)
  | publish(Answer)

// Every run starts with a morning from 9:00, which holds eight hearings.
const first_step = Step.morning(0, 4, 2)

// What a long run mostly tries. Delays need some interpreters' hours to run into.
pub type Focus = moves | hours | delays

// How often each kind of step is drawn, for each focus. No deadline can be met after a few delays,
// so a `restart` makes the morning early again.
table Kind    | for_moves: F64 | for_hours: F64 | for_delays: F64 {
  add         | 3              | 3              | 3
  language    | 1              | 1              | 1
  join        | 1              | 1              | 1
  sever       | 1              | 1              | 1
  custody     | 2              | 2              | 2
  release     | 1              | 1              | 1
  remove      | 1              | 1              | 1
  morning     | 2              | 2              | 2
  restart     | 0              | 0              | 4
  delay       | 0              | 0              | 8
  interpreter | 0              | 8.5            | 8.5
  move        | 6              | 6              | 6
  group       | 1              | 1              | 1
  publish     | 1              | 1              | 1
}

// Generated lists of steps are short, and seldom fill a slot. This is for long and crowded runs.
pub fn random_step(edit rng: random.Rng, focus: Focus) -> Step {
  weights = Kind.all.map(kind => match focus {
    :moves => kind.for_moves
    :hours => kind.for_hours
    :delays => kind.for_delays
  })

  case = Number.all[rng.below(5)]
  spoken = Spoken.all[rng.below(3)]
  answer = if rng.chance(0.6) { Answer.yes } else { Answer.all[rng.below(4)] }
  match Kind.all[rng.weighted(weights) else panic("some weights are positive")] {
    :add => :add(case, spoken)
    :language => :language(case, spoken)
    :join => :join(case, Number.all[rng.below(5)])
    :sever => :sever(case)
    :custody => :custody(case, Deadline.all[rng.below(4)])
    :release => :release(case)
    :remove => :remove(case)
    :morning => {
      quarters_after_nine = if rng.chance(0.6) { 0 } else { rng.below(4) }
      :morning(quarters_after_nine, rng.between(2, 4), rng.between(1, 2))
    }
    :restart => first_step
    :delay => :delay(Delay.all[rng.below(Delay.all.size)])
    :interpreter => {
      hours = Hours { tens_after_half_past_eight: rng.below(12), extra_tens: rng.below(12) }
      :interpreter(Spoken.all[rng.between(1, 2)], if rng.chance(0.2) { none } else { hours })
    }
    :move => :move(case, rng.below(4), answer, if rng.chance(0.6) { 1 } else { rng.below(4) })
    :group => :group(answer)
    :publish => :publish(answer)
  }
}

// The morning as it stands, after any delays.
data Morning { start: Int, slot_count: Int, capacity: Int }

// What the clerk has said about a case. `party` is shared by co-defendants.
data Facts { number: Text, language: Text, deadline: Int? = none, party: Int }

// A calendar that the clerk has seen. `slots` has each case's slot, by its number.
data Seen { text: Text, morning: Morning, slots: Map<Text, Int> }

// `output` leaves out a last line that says that the published calendar is out of date.
data Reply { output: Text, error: Text, says_out_of_date: Bool }

// Where a step has to leave the cases, if there's a calendar after it. The program chooses how to
// adjust one, so the model only holds it to the rules for that.
type Slots =
  | as_last_seen
  | moved_to(Map<Text, Int>)
  | adjusted
  | severed(party: Int, left_behind: Int)

data Outcome { reply: Reply, slots: Slots }

type Stage = ungrouped | current | withdrawn

pub type Model {
  app: HostProcess,
  options: Text,
  cases: List<Facts> = [],
  morning: Morning = Morning { start: 9 * 60, slot_count: 6, capacity: 4 },
  hours: Map<Text, Hours> = Map(),  // by language
  parties: Int = 0,
  latest: Seen? = none,
  delay: Int = 0,  // the minutes that have yet to reach the `latest` calendar
  has_moves: Bool = false,
  published: Text? = none,
  last_view: Text? = none,  // all that the clerk could see after the last step
}

fn clock(minute: Int) -> Text {
  "{(minute / 60 % 24).zero_pad(2)}:{(minute % 60).zero_pad(2)}"
}

fn Morning.start_of(self, slot: Int) -> Int { @start + 30 * slot }

fn Morning.period(self, from: Int, to: Int) -> Text {
  "{clock(@start_of(from))}-{clock(@start_of(to))}"
}

fn Hours.start(self) -> Int { 8 * 60 + 30 + 10 * @tens_after_half_past_eight }

fn Hours.end(self) -> Int { @start() + 40 + 10 * @extra_tens }

fn Hours.period(self) -> Text { "{clock(@start())}-{clock(@end())}" }

// The columns' widths don't matter here.
fn squeezed(text: Str) -> List<Text> { text.lines().map(line => line.words().list().join(" ")) }

pub fn Model.start(options: Str) -> Model {
  var model = Model { app: start_command(options), options }
  model.take_step(first_step)
  model
}

// Kills a console that keeps its work in day.draft, and starts another, which has to be the same.
pub fn Model.reopen(edit self) {
  @app.signal(:kill)
  @app = start_command(@options)
  expect @app.wait_for_exit(1s) is none
  reply = @reply_from(0, 0)
  expect reply.output == "Opened day.draft: {@cases.size.with_noun("case", "cases")}.\n"
  expect reply.error.is_empty()
  expect reply.says_out_of_date == (@published is some(text) and text != @current()?.text)

  // Opening changes nothing, so the rest of the reply is judged without that warning.
  rest = Reply { ..reply, says_out_of_date: false }
  @check(@stage(), Outcome { reply: rest, slots: :as_last_seen })
}

// Returns what the program prints in reply to some lines.
fn Model.enter(self, lines: [Str]) -> Reply {
  (output_size, error_size) = (@app.stdout().size, @app.stderr().size)
  for line in lines { @app.type_text("{line}\n") }
  expect @app.wait_for_exit(1s) is none
  @reply_from(output_size, error_size)
}

fn Model.reply_from(self, output_size: Size, error_size: Size) -> Reply {
  printed = @app.stdout()
  rest = printed[output_size..].strip_suffix("The published calendar is out of date.\n")
  output = rest else printed[output_size..]
  expect not output.contains("out of date")
  Reply { output, error: @app.stderr()[error_size..], says_out_of_date: rest is not none }
}

fn Model.find(self, case: Number) -> Size? { @cases.find_where(known => known.number == case.text) }

fn Model.is_in_time(self, case: Facts, slot: Int) -> Bool {
  slot < @morning.slot_count and @morning.start_of(slot + 1) <= (case.deadline else (24 * 60))
}

fn Model.has_interpreter(self, case: Facts, slot: Int) -> Bool {
  hours = @hours.get(case.language) else return true
  hours.start() <= @morning.start_of(slot) and @morning.start_of(slot + 1) <= hours.end()
}

fn Model.suits(self, case: Facts, slot: Int) -> Bool {
  @is_in_time(case, slot) and @has_interpreter(case, slot)
}

fn Model.all_parties(self) -> List<Int> { Set.of(@cases.map(case => case.party)).keys() }

// Returns the slots that suit a party, and leave any of its cases that are staying where they are.
fn Model.choices(self, party: Int, staying: Map<Text, Int>) -> List<Int> {
  List.filled_by(@morning.slot_count, slot => Int(slot)).filter(slot => @cases.all(case => {
    case.party != party or (@suits(case, slot) and (staying.get(case.number) else slot) == slot)
  }))
}

// Tries every way to give each party one of its choices.
fn can_choose(choices: [List<Int>], taken: [Int], capacity: Int) -> Bool {
  next = choices.get(taken.size) else return true
  next.any(slot => {
    taken.count(other => other == slot) < capacity and can_choose(choices, taken + [slot], capacity)
  })
}

// Whether some calendar leaves these cases in these slots.
fn Model.can_stay(self, staying: Map<Text, Int>) -> Bool {
  can_choose(@all_parties().map(party => @choices(party, staying)), [], @morning.capacity)
}

fn Model.numbers_in(self, parties: [Int]) -> Text {
  @cases.filter(case => parties.has(case.party)).map(case => case.number).join(", ")
}

// Why the interpreters' hours leave no calendar, for cases that would fit without them.
fn Model.hours_problem(self) -> Text {
  parties = @all_parties()
  if parties.first_where(party => @choices(party, Map()).is_empty()) is some(party) {
    return "No slot suits {@numbers_in([party])} within the interpreters' hours."
  }

  for size in 1..=@morning.slot_count {
    for from in 0..=@morning.slot_count - size {
      stuck =
        parties.filter(party => @choices(party, Map()).all(slot => from <= slot < from + size))
      room = size * @morning.capacity
      if stuck.size <= room { continue }
      return "{@numbers_in(stuck)} have to be heard in {@morning.period(from, from + size)}, "
        + "but there's only room for {room.with_noun("hearing", "hearings")} then."
    }
  }

  panic("the cases fit")
}

fn Model.expect_reason(edit self, text: Str) {
  hours = replace(edit @hours, Map())
  fits_without_hours = @can_fit()
  @hours = hours
  if fits_without_hours {
    expect text == "{@hours_problem()}\nTo change the hours, use: interpreter LANGUAGE START END\n"
  } else {
    expect text.ends_with("\nTo make room, use: morning START END N\n")
  }
}

fn Model.can_fit(self) -> Bool { @can_stay(Map()) }

fn Model.current(self) -> Seen? {
  if @can_fit() { @latest } else { none }
}

fn Model.stage(self) -> Stage {
  if @latest is none { :ungrouped } else if @can_fit() { :current } else { :withdrawn }
}

fn Model.parties_in(self, slots: Map<Text, Int>, slot: Int) -> List<Int> {
  Set.of(@cases.filter(case => slots.get(case.number) == slot).map(case => case.party)).keys()
}

// Judges the cases that have a slot.
fn Model.keeps_rules(self, slots: Map<Text, Int>) -> Bool {
  @cases.all(case => {
    slot = slots.get(case.number) else return true
    @suits(case, slot)
      and @parties_in(slots, slot).size <= @morning.capacity
      and @cases.all(other => other.party != case.party or slots.get(other.number) == slot)
  })
}

fn Model.case_line(self, case: Facts) -> Text {
  party = @cases.filter(other => other.party == case.party)
  var notes = List<Text>()
  if party.size > 1 { notes.push("co-defendant in {party[0].number} et al.") }
  if case.deadline is some(deadline) { notes.push("in custody, by {clock(deadline)}") }
  Text("{case.number} {case.language} {notes.join("; ")}".trim_end())
}

// Reads a printed calendar, and checks it against the rules and what the clerk has entered.
fn Model.read_calendar(self, text: Str) -> Seen {
  (slot_part, some(block_part)) = text.cut_text("Interpreter blocks: ") else panic("no blocks")
  var slots = Map<Text, Int>(), headings = List<Text>()
  for line in squeezed(slot_part)[1..].filter(line => not line.is_empty()) {
    if line[0].is_digit() {
      headings.push(line)
      continue
    }

    case = @cases.first_where(known => @case_line(known) == line) else panic("unknown: {line}")
    expect not slots.has(case.number)
    slots[case.number] = headings.size - 1
  }

  expect slots.size == @cases.size and @keeps_rules(slots)
  expect headings == List.filled_by(@morning.slot_count, slot => @heading(slots, slot))
  (hours, blocks) = @blocks(slots)
  expect squeezed(block_part) == [hours.with_noun("hour", "hours")] + blocks
  Seen { text, morning: @morning, slots }
}

fn Model.languages_in(self, slots: Map<Text, Int>, slot: Int) -> List<Text> {
  heard = @cases.filter(case => slots.get(case.number) == slot and case.language != "English")
  Set.of(heard.map(case => case.language)).keys().sorted()
}

fn Model.heading(self, slots: Map<Text, Int>, slot: Int) -> Text {
  period = @morning.period(slot, slot + 1)
  languages = @languages_in(slots, slot)
  if @parties_in(slots, slot).is_empty() { return "{period} open" }
  if languages.is_empty() { return "{period} no interpreter" }
  "{period} interpreters: {languages.join(", ")}"
}

// Books an hour whenever a case finds its interpreter gone. Returns the hours, and the blocks'
// lines.
fn Model.blocks(self, slots: Map<Text, Int>) -> (Int, List<Text>) {
  var blocks = List<(Text, Int, Int)>(), hours = 0
  for slot in 0..@morning.slot_count {
    for language in @languages_in(slots, slot) {
      if blocks.any(((booked, _, end)) => booked == language and end > slot) { continue }
      hours += 1
      match blocks.find_where(((booked, _, end)) => booked == language and end == slot) {
        some(at) => blocks[at].2 += 2
        none => blocks.push((language, slot, slot + 2))
      }
    }
  }

  // A block is then brought forward a minute at a time, and joined to any that it touches.
  var printed = List<(Text, Int, Int)>()
  for (language, from, to) in blocks {
    var start = @morning.start_of(from), end = @morning.start_of(to)
    while @hours.get(language) is some(given) and end > given.end() and start > given.start() {
      (start, end) = (start - 1, end - 1)
    }

    match printed.find_where(((booked, _, until)) => booked == language and until == start) {
      some(at) => printed[at].2 = end
      none => printed.push((language, start, end))
    }
  }

  printed.sort_by(((language, start, _)) => (start, language[..]))
  (
    hours,
    printed.map(((language, start, end)) => {
      "{clock(start)}-{clock(end)} {language} {((end - start) / 60).with_noun("hour", "hours")}"
    }),
  )
}

// Enters a change to the cases or the morning, which is recorded whether or not they then fit.
fn Model.change(edit self, line: Str, is_valid: Bool, record: fn(edit Model)) -> Outcome {
  if is_valid { record(edit self) }
  reply = @enter([line])
  expect reply.error.is_empty() == is_valid
  Outcome { reply, slots: if is_valid { :adjusted } else { :as_last_seen } }
}

fn Model.change_case(edit self, line: Str, case: Number, record: fn(edit Facts)) -> Outcome {
  at = @find(case)
  @change(line, at is not none, (edit model) => if at is some(found) {
    record(edit model.cases[found])
  })
}

fn Model.move(edit self, case: Number, slot: Int, answer: Answer, trade: Int) -> Outcome {
  var lines: List<Text> = ["move {case.text} {clock(@morning.start_of(slot))}"]
  before = @current()?.slots
  var is_refused = true, after = before
  if before is some(slots) and @find(case) is some(at) and slot < @morning.slot_count {
    (is_refused, after) = @decide_move(slots, @cases[at], slot, answer, trade, edit lines)
  }

  reply = @enter(lines.map(line => line[..]))
  expect reply.error.is_empty() == not is_refused
  if after != before { @has_moves = true }
  Outcome { reply, slots: if after is some(slots) { :moved_to(slots) } else { :as_last_seen } }
}

// Adds the answers to the questions that should be asked. Returns whether the move is refused, and
// the slots afterward.
fn Model.decide_move(
  self,
  before: Map<Text, Int>,
  case: Facts,
  slot: Int,
  answer: Answer,
  trade: Int,
  edit lines: List<Text>,
) -> (Bool, Map<Text, Int>) {
  if before[case.number] == slot { return (false, before) }
  party = @cases.filter(other => other.party == case.party)
  if party.size > 1 {
    lines.push(answer.text)
    if answer is not :yes { return (true, before) }
  }

  if party.any(member => not @suits(member, slot)) { return (true, before) }
  var after = copy before
  for member in party { after[member.number] = slot }
  there = @parties_in(before, slot)
  if there.size == @morning.capacity {
    lines.push(if trade == 0 { "" } else { "{trade}" })
    if trade == 0 { return (false, before) }
    traded = there.get(trade - 1) else return (true, before)
    for other in @cases.filter(other => other.party == traded) {
      after[other.number] = before[case.number]
    }
  }

  if @keeps_rules(after) { (false, after) } else { (true, before) }
}

// The calendar that this prints becomes the last one seen.
fn Model.group(edit self, answer: Answer) -> Reply {
  is_asked = @has_moves and not @cases.is_empty()
  reply = if is_asked { @enter(["group", answer.text]) } else { @enter(["group"]) }
  is_declined = is_asked and answer is :no | :blank
  is_grouped = not @cases.is_empty() and @can_fit() and (not is_asked or answer is :yes)
  expect reply.error.is_empty() == (is_grouped or is_declined)
  if is_grouped {
    @has_moves = false
    @latest = @read_calendar(reply.output[reply.output.find_bytes("Morning") else 0..])
  }

  reply
}

fn Model.publish(edit self, answer: Answer) -> Reply {
  calendar = @current() else {
    reply = @enter(["publish"])
    expect reply.output.is_empty() and not reply.error.is_empty()
    return reply
  }

  reply = @enter(["publish", answer.text])
  expect reply.output.starts_with(calendar.text)
  expect reply.error.is_empty() == (answer is not :unclear)
  if answer is :yes { @published = calendar.text }
  reply
}

fn Model.sever(edit self, case: Number) -> Outcome {
  (old_party, new_party) = (@find(case).map(at => @cases[at].party), @new_party())
  outcome = @change_case("sever {case.text}", case, (edit facts) => facts.party = new_party)
  left_behind = old_party else return outcome
  Outcome { ..outcome, slots: :severed(new_party, left_behind) }
}

fn Model.set_morning(edit self, morning: Morning) -> Outcome {
  period = "{clock(morning.start)} {clock(morning.start_of(morning.slot_count))}"
  if morning.start != @morning.start { @delay = 0 }
  @change("morning {period} {morning.capacity}", true, (edit model) => model.morning = morning)
}

// A delay takes the hearings along, whether or not the calendar is withdrawn.
fn Model.delay_by(edit self, minutes: Int) -> Outcome {
  is_valid = minutes >= 1 and @morning.start_of(@morning.slot_count) + minutes <= 23 * 60 + 59
  outcome = @change("delay {minutes}", is_valid, (edit model) => {
    model.morning.start += minutes
    model.delay += minutes
  })

  expect outcome.reply.output.starts_with(
    "The morning is {@morning.period(0, @morning.slot_count)},"
  ) == is_valid
  outcome
}

fn Model.new_party(edit self) -> Int {
  @parties += 1
  @parties
}

fn Model.add(edit self, case: Number, spoken: Spoken) -> Outcome {
  facts = Facts { number: case.text, language: spoken.text, party: @new_party() }
  line = "add {case.text} {spoken.text}"
  @change(line, @find(case) is none, (edit model) => model.cases.push(facts))
}

fn Model.join(edit self, case: Number, other: Number) -> Outcome {
  named = [case, other].filter_map(number => @find(number)).map(at => @cases[at].party)
  party = @new_party()
  @change("join {case.text} {other.text}", named.size == 2 and case != other, (edit model) => {
    for edit facts in model.cases {
      if named.has(facts.party) { facts.party = party }
    }
  })
}

fn Model.set_hours(edit self, spoken: Spoken, hours: Hours?) -> Outcome {
  period = hours?.period().replace("-", " ") else "any"
  @change("interpreter {spoken.text} {period}", spoken is not :english, (edit model) => {
    _ = model.hours.swap_remove(spoken.text)
    if hours is some(given) { model.hours[spoken.text] = given }
  })
}

// Enters a step, and then checks all that the clerk can see.
pub fn Model.take_step(edit self, step: Step) {
  stage = @stage()
  outcome = match step {
    :add(case, spoken) => @add(case, spoken)
    :language(case, spoken) => @change_case(
      "language {case.text} {spoken.text}",
      case,
      (edit facts) => facts.language = spoken.text,
    )
    :join(case, other) => @join(case, other)
    :sever(case) => @sever(case)
    :custody(case, by) => @change_case(
      "custody {case.text} {clock(by.minute)}",
      case,
      (edit facts) => facts.deadline = by.minute,
    )
    :release(case) =>
      @change_case("release {case.text}", case, (edit facts) => facts.deadline = none)
    :remove(case) => @change("remove {case.text}", @find(case) is not none, (edit model) => {
      model.cases.retain(facts => facts.number != case.text)
    })
    :morning(quarters, slot_count, capacity) =>
      @set_morning(Morning { start: 9 * 60 + 15 * quarters, slot_count, capacity })
    :delay(by) => @delay_by(by.minutes)
    :interpreter(spoken, hours) => @set_hours(spoken, hours)
    :move(case, slot, answer, trade) => @move(case, slot, answer, trade)
    :group(answer) => Outcome { reply: @group(answer), slots: :as_last_seen }
    :publish(answer) => Outcome { reply: @publish(answer), slots: :as_last_seen }
  }

  @check(stage, outcome)
}

// Looks at everything after a step, which began at the `earlier` stage.
fn Model.check(edit self, earlier: Stage, outcome: Outcome) {
  reply = outcome.reply
  count = "{@cases.size.with_noun("case", "cases")} on the docket."
  listed = @enter(["list"])
  expect squeezed(listed.output) == @cases.map(case => @case_line(case)) + [count]
  expect read_file("calendar.txt") == @published

  listed_hours = @enter(["interpreter"]).output
  expect listed_hours == @hours_text()

  shown = @enter(["show"])
  stage = @stage()
  has_calendar = stage is :current
  expect shown.error.is_empty() == has_calendar and shown.output.is_empty() != has_calendar
  expect reply.output.contains("is withdrawn") == (earlier is :current and stage is :withdrawn)
  expect reply.output.contains("is back") == (earlier is :withdrawn and stage is :current)
  if stage is :withdrawn { @expect_reason(shown.error) }

  // Just the steps that change something say when the published calendar is out of date.
  view = "{listed.output}{shown.output}{@morning}{listed_hours}"
  is_changed = replace(edit @last_view, view) != view
  is_out_of_date = @published is some(text) and text != shown.output
  expect reply.says_out_of_date == (is_changed and is_out_of_date)
  expect not listed.says_out_of_date and not shown.says_out_of_date

  if @current() is some(before) {
    after = @read_calendar(shown.output)
    @expect_slots(outcome.slots, earlier, before, after.slots)
    @expect_news(reply, before, after.slots)
    (@latest, @delay) = (after, 0)
  }
}

fn Model.hours_text(self) -> Text {
  if @hours.is_empty() { return "Every interpreter is available all morning.\n" }
  lines: List<Text> =
    @hours.map((language, hours) => "The {language} interpreter is available {hours.period()}.\n")
  lines.sorted().join("")
}

fn Model.expect_slots(self, expected: Slots, earlier: Stage, before: Seen, after: Map<Text, Int>) {
  match expected {
    :as_last_seen => expect after == before.slots
    :moved_to(slots) => expect after == slots
    :adjusted => @expect_no_needless_move(@slots_to_keep(before), after)
    :severed(party, left_behind) => {
      @expect_no_needless_move(@slots_to_keep(before), after)
      if earlier is :current {
        @expect_to_give_way([party, left_behind], before.slots, after)
      }
    }
  }
}

// The clerk is told of each case that has a new time, and of no other.
fn Model.expect_news(self, reply: Reply, before: Seen, after: Map<Text, Int>) {
  news = @cases.filter_map(case => {
    slot = after[case.number]
    was = before.slots.get(case.number).map(earlier => before.morning.start_of(earlier))
    if was == @morning.start_of(slot) { return none }
    "{case.number} is now in the {@morning.period(slot, slot + 1)} slot."
  })

  expect squeezed(reply.output).filter(line => line.contains("is now in")) == news
}

// The first of these parties that can make room alone is the only one to move.
fn Model.expect_to_give_way(self, parties: [Int], before: Map<Text, Int>, after: Map<Text, Int>) {
  for party in parties {
    var staying = copy before
    staying.retain((number, _) => {
      @cases.any(facts => facts.number == number and facts.party != party)
    })

    if @can_stay(staying) {
      expect staying.all((number, slot) => after[number] == slot)
      return
    }
  }
}

// Each case should keep its time, plus any delay, if a slot starts then. When those times fall
// between the new ones, it should keep its place in the morning.
fn Model.slots_to_keep(self, before: Seen) -> Map<Text, Int> {
  is_between = (@morning.start - before.morning.start - @delay) % 30 != 0
  var slots = Map<Text, Int>()
  for number, was in before.slots {
    for slot in 0..@morning.slot_count {
      is_same = if is_between {
        slot == was
      } else {
        @morning.start_of(slot) == before.morning.start_of(was) + @delay
      }

      if is_same { slots[number] = slot }
    }
  }

  slots
}

fn Model.expect_no_needless_move(self, before: Map<Text, Int>, after: Map<Text, Int>) {
  could_all_stay = @can_stay(before)
  for case in @cases {
    was = before.get(case.number) else continue
    if after[case.number] == was { continue }
    expect not could_all_stay

    // It has joined a co-defendant, or its slot doesn't suit it, or is full without it.
    party = @cases.filter(other => other.party == case.party)
    expect party.any(other => before.get(other.number) == after[case.number])
      or party.any(other => not @suits(other, was))
      or @parties_in(after, was).size == @morning.capacity
  }
}
