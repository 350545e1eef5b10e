// Phone numbers, which are how the book tells its guests apart. One Argentine mobile can be written
// as +54 9 11 4321-5678, 011 15 4321-5678 or 15-4321-5678, and two hosts won't choose the same way.

// A number as it was typed, which is the form that's dialed.
pub type Phone = Text
  where it.size <= 40 and key_of(it) is not none,
    "Enter a number such as 11 4321-5678. Start a foreign one with +."

// Returns the same text for every way of writing a number, or none if it isn't one. A foreign
// number has a second key, which `other_key` gives.
pub fn key_of(typed: Str) -> Text? {
  digits = try digits_of(typed)
  has_country = typed.has('+') or digits.starts_with("00")
  number = digits.strip_prefix("00") else digits
  if number.strip_prefix("54") is some(national) and (has_country or national.size >= 10) {
    return "54{try ten_digits(national)}"
  }

  if not has_country { return "54{try ten_digits(number)}" }
  if 8 <= number.size <= 15 { Text(number) } else { none }
}

// A foreign number is written both with and without the prefix that's dialed inside its country, as
// in +598 099 123 456. Given the key of either, this returns the other's.
//
// They can't be made one key, since a saved book may have a guest under each, and the store won't
// open if two guests share a key.
pub fn other_key(key: Str) -> Text? {
  (code_size, prefix) = try home_prefix(try key.first_bytes(2).to_int())
  code = key.first_bytes(code_size)
  number = try key.strip_prefix(code)
  if number.strip_prefix(prefix) is some(rest) { "{code}{rest}" } else { "{code}{prefix}{number}" }
}

// The size of a country's code, and the prefix that may follow it, by a key's first two digits.
fn home_prefix(first_two: Int) -> (Int, Str)? {
  match first_two {
    54 => none                      // An Argentine key has lost its prefixes already.
    10..=19 | 70..=79 | 39 => none  // In North America, Russia and Italy, there's no such 0.
    52 => (2, "1")                  // Mexico's mobiles
    20 | 27 | 30..=34 | 36 | 40 | 41 | 43..=49 | 51 | 53 | 55..=58 => (2, "0")
    60..=66 | 81 | 82 | 84 | 86 | 90..=95 | 98 => (2, "0")
    else => (3, "0")
  }
}

pub fn are_same(one: Phone, other: Phone) -> Bool {
  key_of(one) is some(key) and (key_of(other) == key or key_of(other) == other_key(key))
}

// Returns none if there's anything in the text but digits and the marks that go between them.
pub fn digits_of(typed: Str) -> Text? {
  var digits = ""
  for c in typed.chars {
    match c {
      '0'..='9' => digits.push_char(c)
      ' ' | '+' | '-' | '.' | '(' | ')' | '/' => {}
      // A number that's pasted from a phone's contacts comes with these spaces, dashes and marks.
      '\u{a0}' | '\u{2010}'..='\u{2015}' | '\u{202a}'..='\u{202f}' => {}
      else => return none
    }
  }

  digits
}

// An Argentine number is ten digits with its area code. Callers put a 0 or a 9 before those, or a
// 15 after the area code, and people in Buenos Aires leave their own area code out.
fn ten_digits(national: Str) -> Text? {
  without_nine = if national.size > 10 {
    national.strip_prefix("9") else national
  } else {
    national
  }

  number = without_nine.strip_prefix("0") else without_nine
  match number.size {
    8 => "11{number}"
    10 => if number.strip_prefix("15") is some(local) { "11{local}" } else { Text(number) }
    12 => without_fifteen(number)
    else => none
  }
}

fn without_fifteen(number: Str) -> Text? {
  require number.size == 12

  for area_size in 2..=4 {
    if number[area_size..].strip_prefix("15") is some(local) {
      return "{number[..area_size]}{local}"
    }
  }

  none
}

// A link allows fewer marks than the form does. Brackets stay, so that a "(0)" isn't dialed.
pub fn dial_link(phone: Str) -> Href? {
  var dialed: Text = if phone.has('+') { "+" } else { "" }
  for c in phone.chars {
    if c is '0'..='9' | '(' | ')' { dialed.push_char(c) }
  }

  Href.tel(dialed)
}

// This is as much of a saved number as a host sees.
pub fn last_four(phone: Phone) -> Text {
  key = key_of(phone) else panic("a Phone has a key")
  key[key.size - 4..]
}
