expect parse(" W-01, W-02\r\nŁ7,,") == ["W-01", "W-02", "Ł7"]
expect parse("W-08 .. W-11, 5") == ["W-08", "W-09", "W-10", "W-11", "5"]
expect parse("Ż9..Ż10") == ["Ż9", "Ż10"]
expect parse("1..200").size == 200

test "a run has to count upward under one prefix" {
  typed = each("W-5..W-1", "W-1..D-3", "W..W", "W-1..3", "1..2..3")
  expect parse(typed) fails e and e.message.contains("isn't a run of numbers")
}

test "too many sets are refused before they're listed" {
  typed = each("1..201", "1..9999999999999999", "1..200, W-1")
  expect parse(typed) fails e and e.message == "Add up to 200 sets at a time."
}

expect parse(" , ") fails e and e.message == "Enter at least one number."
expect parse("a-number-that-is-too-long") fails e and e.message.contains("1 to 16 characters")

test "any text gives some numbers, or a refusal" (typed: Text) {
  numbers = parse(typed) catch _ { return }
  expect 1 <= numbers.size <= 200
}
