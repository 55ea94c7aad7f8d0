expect read_language("haitian CREOLE", [], []) == "Haitian Creole"
expect read_language("english", [], []) is none
expect read_language("+English", [], []) is none
expect read_language("+spanish", [], []) == "Spanish"
expect read_language("+", [], []) fails Refusal { .. }

test "a typo isn't taken for a new language" {
  expect read_language("Spansh", [], []) fails Refusal {
    reason: "\"Spansh\" isn't a known language. Did you mean Spanish? For a new one, type +Spansh.",
  }
}

test "a new language is known once a case needs it" {
  expect read_language("+Zapotec", [], []) == "Zapotec"
  cases = [Case { number: "A", language: "Zapotec", hearing: 0 }]
  expect read_language("zapotec", cases, []) == "Zapotec"
}

test "so is one that has hours" {
  hours = [Hours { language: "Zapotec", start: 540, end: 600 }]
  expect read_language(each("zapotec", "+ZAPOTEC"), [], hours) == "Zapotec"
}
