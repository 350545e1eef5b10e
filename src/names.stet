// How a guest's name is read, both to find them at the desk and to notice a second entry.
import text_search

// One host types "Luz D'Angelo" and another "d´angelo, luz". So this ignores accents, case, order,
// apostrophes and the marks between words.
pub fn words_of(name: Str) -> List<Text> {
  var spaced = ""
  for c in text_search.fold(name).chars {
    match c {
      '\'' | '´' | '`' => {}
      'a'..='z' | '0'..='9' | '\u{80}'..='\u{10ffff}' => spaced.push_char(c)
      else => spaced.push(' ')
    }
  }

  spaced.split(' ').list().filter(word => not word.is_empty()).map(word => Text(word)).sorted()
}
