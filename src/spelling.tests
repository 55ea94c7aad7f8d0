fn case_numbers(line: Str) -> List<Text>? {
  words = read_words(line) catch Refusal(_) { return none }
  words.map(word => case_number(word))
}

test "a character that can't be seen is refused, or changes no word" {
  line = "add CR-1 +Zapotec"
  at = each(0, 3, 4, 6, 8, 9, 10, 14, line.size)
  for code in 0..0x110000 {
    char = Char.of(u32(code)) else continue
    if not unicode.is_default_ignorable(char) { continue }
    words = read_words("{line[..at]}{char}{line[at..]}") catch Refusal(_) { continue }
    expect words == ["add", "CR-1", "+Zapotec"]
  }
}

test "a number is the same however its accents are encoded, and reads back as printed" (
  rest: Text,
) {
  typed = each("é-1", "E\u{301}-1", "ΐ", "") + rest
  numbers = case_numbers(typed)
  expect case_numbers(unicode.nfd(typed)) == numbers
  expect case_numbers(unicode.nfc(typed)) == numbers
  if numbers is some(printed) { expect case_numbers(printed.join(" ")) == numbers }
}

expect case_numbers("é-1 e-1") == ["É-1", "E-1"]

// Unicode's dash punctuation, and the minus signs and dashes that it files elsewhere.
fn is_dash_or_minus(char: Char) -> Bool {
  unicode.category(char).label == "Pd" or "−⁻₋˗➖⁒⁓⁃".chars.has(char)
}

test "every dash or minus sign is a hyphen, and nothing else is" {
  for code in 0..0x110000 {
    char = Char.of(u32(code)) else continue
    expect (case_number("cr{char}1") == "CR-1") == is_dash_or_minus(char)
  }
}

test is_case_number {
  "CR-1"         => true
  ""             => false
  "cr-1"         => false
  "CR\u{2013}1"  => false
  "CR 1"         => false
  "CR-1\u{200b}" => false
}

test is_phrase {
  "Haitian Creole"      => true
  ""                    => false
  " Thai"               => false
  "Haitian\u{a0}Creole" => false
  "Thai\u{1b}"          => false
}
