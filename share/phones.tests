test "every way of writing a Buenos Aires mobile gives one key" {
  typed = each(
    "11 4321-5678",
    "4321 5678",
    "15-4321-5678",
    "011 15 4321-5678",
    "(011) 4321.5678",
    "+54 9 11 4321-5678",
    "+54 11 15 4321 5678",
    "+54 (0)11 4321 5678",
    "5491143215678",
    "0054 9 11 4321 5678",
    "\u{202a}+54\u{a0}9\u{a0}11\u{a0}4321\u{2011}5678\u{202c}",
  )

  expect key_of(typed) == "541143215678"
}

test "the 15 is found after an area code of three or four digits" {
  expect key_of(each("0351 15 415-1567", "+54 9 351 415 1567")) == "543514151567"
  expect key_of(each("02901 15 41-5678", "2901 415678")) == "542901415678"
}

test "a local number isn't taken for a country code or a prefix" {
  expect key_of("5432-1098") == "541154321098"
  expect key_of("9432-1098") == "541194321098"
}

expect key_of(each("+598 99 123 456", "00598 99123456")) == "59899123456"

expect key_of(each("", "+", "4321", "11 4321 567", "call me", "+54 11 4321", "114321567890"))
  is none

expect last_four("11 4321-56 78") == "5678"

test "different numbers never share a key, however they're written" (local: u32) {
  digits = (Int(local) % 100_000_000).zero_pad(8)
  expect key_of("{each("11", "15", "011 15", "+54 9 11")} {digits}") == "5411{digits}"
}

test "any text is either refused or has four last digits" (typed: Text) {
  if Phone.of(typed) is some(phone) { expect last_four(phone).size == 4 }
}

test "only a prefix that's optional in its country is ignored" {
  expect are_same("+44 (0)20 7946 0958", "0044 20 7946 0958")
  expect not are_same("+39 0331 123456", "+39 331 123456")
  expect not are_same("+49 30 1234567", "+49 3 1234567")
  expect not are_same("+1 202 555 0100", "+1 22 555 0100")
}

test "every number that's accepted has a link, which dials that number" {
  number = each("1143215678", "+5491143215678", "0059899123456", "+44(0)2079460958")
  for code in 0..0x2100 {
    mark = Char.of(u32(code)) else continue
    for at in 0..=number.size {
      phone = Phone.of("{number[..at]}{mark}{number[at..]}") else continue
      link = "{dial_link(phone) else panic("{phone} has no link")}"
      meant = Phone.of(phone.replace("(0)", "")) else panic("it's still a number")
      expect Phone.of(link.strip_prefix("tel:") else "") is some(dialed) and are_same(meant, dialed)
    }
  }
}
