fn docket_of(numbers: [Str]) -> Docket {
  var docket = Docket.new()
  for number in numbers { docket.add(number, none) }
  docket
}

test "a case number is taken until its case is removed" {
  var docket = docket_of(["A", "B"])
  expect docket.find("A") == 0
  expect docket.cases.map(case => case.language) == [none, none]
  docket.remove(0)
  expect docket.find("A") is none and docket.find("B") == 0
  docket.add("A", "Spanish")
  expect docket.find("A") == 1
}

test "a co-defendant's co-defendants share the hearing" {
  var docket = docket_of(["A", "B", "C", "D", "E"])
  docket.join(0, 1)
  docket.join(3, 4)
  expect hearings(docket.cases) == [[0, 1], [2], [3, 4]]
  docket.join(1, 4)
  expect hearings(docket.cases) == [[0, 1, 3, 4], [2]]
  expect heard_with(docket.cases, 3) == [0, 1, 3, 4]
}

test "the others stay together when a co-defendant is severed or removed" {
  var docket = docket_of(["A", "B", "C", "D"])
  for other in 1..4 { docket.join(0, other) }
  docket.sever(0)
  expect hearings(docket.cases) == [[0], [1, 2, 3]]
  docket.remove(1)
  expect hearings(docket.cases) == [[0], [1, 2]]
}

test "each language is listed once" {
  var docket = docket_of(["A", "B", "C", "D"])
  docket.set_language(0, "Spanish")
  docket.set_language(1, "Korean")
  docket.set_language(3, "Spanish")
  expect languages_needed(docket.cases) == ["Korean", "Spanish"]
}
