// Phone numbers, which are how the book tells its guests apart. One Argentine mobile can be written
// as +54 9 11 4321-5678, 011 15 4321-5678 or 15-4321-5678, and two hosts won't choose the same way.

// A number as it was typed, which is the form that's dialed.
pub type Phone = Text
  where it.size <= 40 and prefixed_key_of(it) is not none,
    "Enter a number such as 11 4321-5678. Start a foreign one with +."

// Returns the same text for every way of writing a number, or none if it isn't one.
pub fn key_of(typed: Str) -> Text? {
  prefixed = try prefixed_key_of(typed)
  code = prefixed.first_bytes(code_size(try prefixed.first_bytes(2).to_int()))
  var key = Text(code)
  for digit in prefixed[code.size..].chars {
    if key.size > code.size or not is_prefix(code, digit) { key.push_char(digit) }
  }

  key
}

// The key, but a foreign number still has any prefix that's dialed inside its country, as in
// +598 099 123 456 or +52 01 55 1234 5678. So this differs between ways of writing one number.
pub fn prefixed_key_of(typed: Str) -> Text? {
  digits = try digits_of(typed)
  has_country = typed.has('+') or digits.starts_with("00")
  number = digits.strip_prefix("00") else digits
  if number.strip_prefix("54") is some(national) and (has_country or national.size >= 10) {
    return "54{try ten_digits(national)}"
  }

  if not has_country { return "54{try ten_digits(number)}" }
  if 8 <= number.size <= 15 { Text(number) } else { none }
}

// The size of a country's code, by a key's first two digits.
fn code_size(first_two: Int) -> Int {
  match first_two {
    10..=19 | 70..=79 => 1
    20 | 27 | 30..=34 | 36 | 39..=41 | 43..=49 | 51..=58 => 2
    60..=66 | 81 | 82 | 84 | 86 | 90..=95 | 98 => 2
    else => 3
  }
}

fn is_prefix(code: Str, digit: Char) -> Bool {
  match code {
    "39" => false               // In Italy, the 0 is part of the number.
    "52" => digit is '0' | '1'  // Mexico's mobiles had a 1.
    else => digit == '0'
  }
}

pub fn are_same(one: Phone, other: Phone) -> Bool { key_of(one) == key_of(other) }

// Returns none if there's anything in the text but digits and the marks that go between them.
pub fn digits_of(typed: Str) -> Text? {
  var digits = ""
  for c in typed.chars {
    match c {
      '0'..='9' => digits.push_char(c)
      ' ' | '+' | '-' | '.' | '(' | ')' | '/' => {}
      // A number that's pasted from a phone's contacts comes with these spaces, dashes and marks.
      '\u{a0}' | '\u{2010}'..='\u{2015}' | '\u{202a}'..='\u{202f}' => {}
      else => return none
    }
  }

  digits
}

// An Argentine number is ten digits with its area code. Callers put a 0 or a 9 before those, or a
// 15 after the area code, and people in Buenos Aires leave their own area code out.
fn ten_digits(national: Str) -> Text? {
  without_nine = if national.size > 10 {
    national.strip_prefix("9") else national
  } else {
    national
  }

  number = without_nine.strip_prefix("0") else without_nine
  match number.size {
    8 => "11{number}"
    10 => if number.strip_prefix("15") is some(local) { "11{local}" } else { Text(number) }
    12 => without_fifteen(number)
    else => none
  }
}

fn without_fifteen(number: Str) -> Text? {
  require number.size == 12

  for area_size in 2..=4 {
    if number[area_size..].strip_prefix("15") is some(local) {
      return "{number[..area_size]}{local}"
    }
  }

  none
}

// A link allows fewer marks than the form does. Brackets stay, so that a "(0)" isn't dialed.
pub fn dial_link(phone: Str) -> Href? {
  var dialed: Text = if phone.has('+') { "+" } else { "" }
  for c in phone.chars {
    if c is '0'..='9' | '(' | ')' { dialed.push_char(c) }
  }

  Href.tel(dialed)
}

// This is as much of a saved number as a host sees.
pub fn last_four(phone: Phone) -> Text {
  key = prefixed_key_of(phone) else panic("a Phone has a key")
  key[key.size - 4..]
}
