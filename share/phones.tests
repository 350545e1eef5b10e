// The two keys differ only for a foreign number that has a prefix.
fn both_keys_of(typed: Str) -> Text? {
  expect key_of(typed) == prefixed_key_of(typed)
  key_of(typed)
}

test "every way of writing a Buenos Aires mobile gives one key" {
  typed = each(
    "11 4321-5678",
    "4321 5678",
    "15-4321-5678",
    "011 15 4321-5678",
    "(011) 4321.5678",
    "+54 9 11 4321-5678",
    "+54 11 15 4321 5678",
    "+54 (0)11 4321 5678",
    "5491143215678",
    "0054 9 11 4321 5678",
    "\u{202a}+54\u{a0}9\u{a0}11\u{a0}4321\u{2011}5678\u{202c}",
  )

  expect both_keys_of(typed) == "541143215678"
}

test "the 15 is found after an area code of three or four digits" {
  expect both_keys_of(each("0351 15 415-1567", "+54 9 351 415 1567")) == "543514151567"
  expect both_keys_of(each("02901 15 41-5678", "2901 415678")) == "542901415678"
}

test "a local number isn't taken for a country code or a prefix" {
  expect both_keys_of("5432-1098") == "541154321098"
  expect both_keys_of("9432-1098") == "541194321098"
}

expect both_keys_of(each("+598 99 123 456", "00598 99123456")) == "59899123456"

expect both_keys_of(each("", "+", "4321", "11 4321 567", "call me", "+54 11 4321", "114321567890"))
  is none

expect key_of("+598 099 123 456") == "59899123456"
expect prefixed_key_of("+598 099 123 456") == "598099123456"

expect last_four("11 4321-56 78") == "5678"

test "different numbers never share a key, however they're written" (local: u32) {
  digits = (Int(local) % 100_000_000).zero_pad(8)
  expect both_keys_of("{each("11", "15", "011 15", "+54 9 11")} {digits}") == "5411{digits}"
}

test "any text is either refused or has four last digits" (typed: Text) {
  if Phone.of(typed) is some(phone) { expect last_four(phone).size == 4 }
}

test "only a prefix that's optional in its country is ignored" {
  expect are_same("+44 (0)20 7946 0958", "0044 20 7946 0958")
  expect not are_same("+39 0331 123456", "+39 331 123456")
  expect not are_same("+49 30 1234567", "+49 3 1234567")
  expect not are_same("+1 202 555 0100", "+1 22 555 0100")
}

// Every country's code, and every one that's spare. Those with three digits come in tens.
fn country_codes() -> List<Int> {
  var codes: List<Int> = [1, 7]
  for start in 20..=99 {
    if start is 70..=79 { continue }
    has_three_digits = start is 21..=26 | 28 | 29 | 35 | 37 | 38 | 42 | 50 | 59 | 67..=69
      or start is 80 | 83 | 85 | 87..=89 | 96 | 97 | 99
    codes += if has_three_digits { List.filled_by(10, last => start * 10 + last) } else { [start] }
  }

  codes
}

fn abroad(code: Int, rest: Str) -> Phone { Phone.of("+{code} {rest}") else panic("it's a number") }

test "a 0 after any country's code makes no difference, except in Italy" (drawn: u32) {
  (first, rest) = (2 + Int(drawn) % 8, (Int(drawn) / 8).zero_pad(9))
  for code in country_codes() {
    prefixes: [Str] = if code == 52 { ["", "(0)", "1", "01", "1 (0)"] } else { ["", "(0)"] }
    for ours in prefixes {
      one = abroad(code, "{ours}{first}{rest}")
      for theirs in prefixes {
        expect are_same(one, abroad(code, "{theirs}{first}{rest}"))
          == (code != 39 or ours == theirs)
      }

      // Any other 0 or 1 does, and so does the country.
      if code == 54 { continue }  // Its numbers all have ten digits.
      expect not are_same(one, abroad(code, "{first}0{rest}"))
      expect are_same(one, abroad(code, "1{first}{rest}")) == (code == 52)
      expect are_same(one, abroad(598, "{first}{rest}")) == (code == 598)
    }
  }
}

test "every number that's accepted has a link, which dials that number" {
  number = each("1143215678", "+5491143215678", "0059899123456", "+44(0)2079460958")
  for code in 0..0x2100 {
    mark = Char.of(u32(code)) else continue
    for at in 0..=number.size {
      phone = Phone.of("{number[..at]}{mark}{number[at..]}") else continue
      link = "{dial_link(phone) else panic("{phone} has no link")}"
      meant = Phone.of(phone.replace("(0)", "")) else panic("it's still a number")
      expect Phone.of(link.strip_prefix("tel:") else "") is some(dialed) and are_same(meant, dialed)
    }
  }
}
