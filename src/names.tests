import unicode

const typed_apostrophes = "'‘’‛´`′ʻʼ＇\u{ff40}՚׳"

// A soft hyphen, Arabic's stroke for stretching a word, and the marks for a text's direction.
fn is_only_layout(c: Char) -> Bool {
  c is '\u{ad}' | '\u{640}' | '\u{61c}' | '\u{200e}' | '\u{200f}'
    or c is '\u{202a}'..='\u{202e}' | '\u{2066}'..='\u{2069}'
}

fn is_read_rightly(c: Char) -> Bool {
  (inside, alone) = (words_of("a{c}b"), words_of("{c} a {c}b"))
  if typed_apostrophes.contains("{c}") or is_only_layout(c) {
    return inside == ["ab"] and alone == ["a", "b"]
  }

  // Unicode has kept this place for the capital of ჼ, and folding already takes it for that.
  if c == '\u{1cbc}' { return inside == ["aჼb"] }
  match unicode.category(c).label {
    "Lu" | "Ll" | "Lt" | "Lm" | "Lo" | "Nd" | "Nl" => inside.size == 1 and inside != ["ab"]
    // An accent or a vowel sign goes with its letter, and is no word by itself.
    "Mn" | "Mc" => alone == ["a", "b"] and (inside.size == 1 or unicode.is_default_ignorable(c))
    else => inside == ["a", "b"] and alone == ["a", "b"]
  }
}

test "every character is part of a word, is ignored or separates words, as its kind says" {
  set_time_limit(5m)
  var misread = List<Char>()
  for code in 0..0x110000 {
    c = Char.of(u32(code)) else continue
    if misread.size < 10 and not is_read_rightly(c) { misread.push(c) }
  }

  expect misread == []
}

// An emoji can have several characters, and some of those are combining marks.
expect words_of("Ana {each("❤️", "👍🏽", "👨‍👩‍👧", "🇦🇷", "#️⃣")} Paz") == ["ana", "paz"]

expect words_of("Jose\u{301} Mun\u{303}oz") == words_of("José Muñoz")

// Ram and Rima differ only in their vowel signs.
expect words_of("राम") == ["राम"] and words_of("रीमा") == ["रीमा"]
