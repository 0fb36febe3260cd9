// The kinds of text that people type.
import text_search
import unicode

pub type Name = Text where is_written(it, 200), "must have 1 to 200 characters"
pub type Prose = Text where is_written(it, 1_000), "must have 1 to 1,000 characters"

fn is_written(text: Str, max_characters: Int) -> Bool {
  not unicode.trim(text).is_empty() and text.char_count() <= max_characters
}

// Returns the words of a text without case, accents or punctuation, so that "O'Neil,  José" and
// "o’neil jose" compare equal. Each word has a space on both sides.
pub fn words_of(text: Str) -> Text {
  folded = text_search.fold(unicode.nfc(text))
  parts = unicode.split_where(folded, c => c.is_space() or unicode.is_punctuation_or_symbol(c))
  " {parts.filter(word => not word.is_empty()).join(" ")} "
}

expect words_of("O'Neil,  José") == " o neil jose " and words_of("o’neil jose") == " o neil jose "
