// Reads the numbers that the chief types to add several sets at once.
import calls
import ./breathing_set { SetNumber }
import ./spelling

const most_at_once = 200

// Numbers are separated by commas or lines, and "W-08..W-11" stands for four of them.
pub fn parse(typed: Str) -> List<SetNumber> {
  var numbers = List<SetNumber>()
  for part in typed.replace("\n", ",").split(',') {
    (first, last) = part.cut_text("..")
    if last is some(end) {
      numbers.append(run(number(first), number(end)))
    } else if not spelling.tidy(first).is_empty() {
      numbers.push(number(first))
    }

    if numbers.size > most_at_once { fail too_many() }
  }

  if numbers.is_empty() { fail refusal("Enter at least one number.") }
  numbers
}

pub fn number(typed: Str) -> SetNumber {
  SetNumber.of(spelling.tidy(typed)) else fail refusal("A set's number has 1 to 16 characters.")
}

// The first number says how many digits each has, so "08" goes on to "09".
fn run(first: Str, last: Str) -> List<SetNumber> {
  ((prefix, digits), (last_prefix, last_digits)) = (split_digits(first), split_digits(last))
  unclear = refusal("“{first}..{last}” isn't a run of numbers, as W-01..W-12 is.")
  (some(from), some(to)) = (digits.to_int(), last_digits.to_int()) else fail unclear
  if prefix != last_prefix or to < from { fail unclear }
  if to - from >= most_at_once { fail too_many() }

  var numbers = List<SetNumber>()
  for n in from..=to { numbers.push(number("{prefix}{n.zero_pad(digits.size)}")) }
  numbers
}

// Splits "W-08" into "W-" and "08".
fn split_digits(text: Str) -> (Str, Str) {
  var start = text.size
  while start > 0 and text[start - 1].is_digit() { start -= 1 }
  (text[..start], text[start..])
}

fn too_many() -> calls.CallError { refusal("Add up to {most_at_once} sets at a time.") }
fn refusal(message: Str) -> calls.CallError { calls.invalid(message, field: "numbers") }
