// Gives each figure a space after it at which a line can't break, so that it stays with its unit.
pub fn unbroken(text: Str) -> Text {
  var joined = "", follows_digit = false
  for char in text.chars {
    joined.push_char(if char == ' ' and follows_digit { '\u{a0}' } else { char })
    follows_digit = char.is_digit()
  }

  joined
}

expect unbroken("“It's 1,380 m for 2 cars.”") == "“It's 1,380\u{a0}m for 2\u{a0}cars.”"
