fn sample() -> Docket {
  var docket = Docket.new()
  for number in ["CR-107", "CR-170", "TR-9"] { docket.add(number, none) }
  docket.set_language(2, "Zapotec")
  docket
}

const hours = [Hours { language: "Triqui", start: 540, end: 600 }]

fn roster() -> Roster { Roster.parse("CR-107\ncr-200\r\nCR-200\n\nFL-1\n") }

fn candidates(typed: Str) -> List<Text> { complete(typed, sample(), hours, roster()).candidates }

expect candidates("cus") == ["custody"]
expect candidates("del") == ["delay"]
expect candidates("delay ").is_empty()
expect candidates("add cr") == ["CR-200"]
expect candidates("custody tr") == ["TR-9"]
expect candidates("move 17") == ["CR-170", "CR-107"]
expect candidates("join cr-107 ") == ["CR-170", "TR-9"]
expect candidates("add CR-2 VIET") == ["Vietnamese"]
expect candidates("language TR-9 zap") == ["Zapotec"]

expect complete("add A +k’ich", sample(), hours, roster())
  == Completions { start: 7, candidates: ["K'iche'"] }

expect candidates("add CR-2 man")[0] == "Mandarin"
expect candidates("interp") == ["interpreter"]
expect candidates("interpreter zap") == ["Zapotec"]
expect candidates("interpreter triq") == ["Triqui"]
expect candidates("add CR-2 triq") == ["Triqui"]
expect candidates("interpreter haitian cr") == ["Haitian Creole"]
expect candidates("interpreter Mam 10").is_empty()
expect candidates("interpreter Spanish an").is_empty()
expect candidates("interpreter lao ").is_empty()
expect unfinished(["Mixteco", "Mixteco Bajo"], "mixteco") == ["Mixteco Bajo"]
expect candidates("custody TR-9 ").is_empty()
expect candidates("nonsense ").is_empty()
expect candidates("list\nremove tr") == ["TR-9"]

test "a number completes the same with a dash in it" {
  (command, dash) = (each("add", "move", "join TR-9"), each("\u{2013}", "\u{2212}"))
  expect candidates("{command} cr{dash}") == candidates("{command} cr-")
}

test "a language of several words is replaced as a whole" {
  expect complete(" add  É-1 haitian cr", sample(), hours, roster())
    == Completions { start: 11, candidates: ["Haitian Creole"] }
}

test "any text can be completed" (command: Command, rest: Text) {
  typed = each("", "{command.name} ") + rest
  expect complete(typed, sample(), hours, roster()).start <= typed.size
}
