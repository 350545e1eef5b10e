// How a guest's name is read, both to find them at the desk and to notice a second entry.
import text_search
import unicode

// One host types "Luz D'Angelo" and another "d´angelo, luz". So this ignores accents, case, order
// and apostrophes, and whatever else isn't a letter or a digit only separates words.
pub fn words_of(name: Str) -> List<Text> {
  var spaced = "", is_in_word = false
  for c in text_search.fold(name).chars {
    if c is '\'' | '´' | '`' | '‛' | '՚' | '׳' { continue }  // Folding straightens the others.
    is_in_word = match unicode.mark_category(c) {
      none => unicode.is_word_char(c)
      some(:enclosing_mark) => false
      // In Hindi or Thai, a vowel is a mark on a letter. An emoji can end in an invisible one.
      some(_) => is_in_word and not unicode.is_default_ignorable(c)
    }

    spaced.push_char(if is_in_word { c } else { ' ' })
  }

  spaced.split(' ').list().filter(word => not word.is_empty()).map(word => Text(word)).sorted()
}
