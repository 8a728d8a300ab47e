// The code that lets a trainee into an exercise, such as KRMT-48QD. It's read aloud, so it has none
// of the letters and digits that are mistaken for each other.
const symbols = "ABCDEFGHJKMNPQRSTUVWXYZ23456789"

pub fn random() -> Text {
  var code = ""
  for _ in 0..8 { code.push(symbols[Random.below(symbols.size)]) }
  tidy(code)
}

// Spells a code as it's saved, however it was spaced or capitalized.
pub fn tidy(typed: Str) -> Text {
  var code = ""
  for symbol in typed.upper_ascii().bytes {
    if symbol is not 'A'..='Z' | '0'..='9' { continue }
    if code.size == 4 { code.push('-') }
    code.push(symbol)
  }

  code
}

expect tidy(" krmt 48qd ") == "KRMT-48QD"
expect tidy("KRMT–48QD") == "KRMT-48QD"
