// The kinds of text that people type, and how names and claims are compared.
import sha256
import text_search
import unicode

pub type Name = Text where is_written(it, 200), "must have 1 to 200 characters"
pub type Prose = Text where is_written(it, 1_000), "must have 1 to 1,000 characters"

fn is_written(text: Str, max_characters: Int) -> Bool {
  not unicode.trim(text).is_empty() and text.char_count() <= max_characters
}

// How a text is compared with others. Two names are the same if they share a reading, as "O'Neil,
// José" and "oneil jose" do.
//
// Only Greek that has an iota under a letter is read in two ways. "ᾳ" is "α" without its accents,
// and "ΑΙ" in capitals, but "α" isn't "αι".
pub type Spelling { readings: List<Reading> }

pub fn Spelling.new(text: Str) -> Spelling {
  var readings: List<Reading> = [Reading(text)]
  if text.chars.any(c => c is '\u{345}' | '\u{1f80}'..='\u{1ffc}') {
    readings.push(Reading(unicode.upper(text)))
  }

  Spelling { readings }
}

pub fn Spelling.matches(self, other: Spelling) -> Bool {
  @readings.any(own => other.readings.any(reading => reading.letters == own.letters))
}

// Whether a name is in this text, and not just inside a longer word.
pub fn Spelling.has_name(self, name: Spelling) -> Bool {
  @readings.any(own => name.readings.any(reading => own.has_name(reading.letters)))
}

// A hash of a reading, which can be too long for a key. Don't save it, since spelling may change.
pub type WordsKey = [u8; 32]

// Returns the key of each different reading of a text.
pub fn words_keys(text: Str) -> List<WordsKey> {
  claim not result.is_empty()

  var keys = Spelling(text).readings.map(reading => sha256.sha256(reading.letters))
  keys.dedup()
  keys
}

// Proofs don't assume that a call in a spec returns, so this says that it does.
pub spec fn has_key(text: Str, key: WordsKey) -> Bool {
  words_keys(text) returns _ and words_keys(text).has(key)
}

pub spec fn are_same_words(one: Str, other: Str) -> Bool {
  any key in words_keys(one) { words_keys(other).has(key) }
}

// The letters and digits of a text, without case or accents. A space is kept between two numbers,
// so that 1/11 isn't 11/1. `is_edge` says, for each offset in `letters`, whether a word may begin
// or end there.
data Reading { letters: Text, is_edge: List<Bool> }

fn Reading.new(text: Str) -> Reading {
  claim result.is_edge.size == result.letters.size + 1

  var letters = "", is_edge = List<Bool>(), last = Kind.gap, is_after_gap = false

  // `text_search.fold` drops accents, but leaves many rarer letters in their own case.
  for c in unicode.fold_full(text_search.fold(unicode.nfc(text))).chars {
    kind = kind_of(c)
    if kind is :gap {
      is_after_gap = true
      continue
    }

    if is_after_gap and kind is :digit and last is :digit {
      is_edge.push(true)
      letters.push(' ')
    }

    is_edge.push(is_after_gap or kind != last or kind is :unspaced)

    // Armenian "և" is folded to "եվ", and in capitals it's either "ԵՎ" or "ԵՒ".
    letters.push_char(if c == 'ւ' and letters.ends_with("ե") { 'վ' } else { c })
    is_edge.grow_to(letters.size, false)
    last = kind
    is_after_gap = false
  }

  is_edge.push(true)
  Reading { letters, is_edge }
}

fn Reading.has_name(self, name: Str) -> Bool {
  if name.is_empty() { return @letters.is_empty() }
  if not @letters.contains(name) { return false }
  for start in 0..=@letters.size - name.size {
    end = start + name.size
    if @is_edge[start] and @is_edge[end] and @letters[start..end] == name { return true }
  }

  false
}

// In `unspaced` writing, nothing has to come between a name and the next word.
type Kind = gap | digit | letter | unspaced

fn kind_of(c: Char) -> Kind {
  if c.is_space() or unicode.is_punctuation_or_symbol(c) or unicode.is_default_ignorable(c) {
    return :gap
  }

  match (unicode.category(c), unicode.script(c)) {
    (:control | :format, _) => :gap
    (:decimal_number | :other_number, _) => :digit
    (_, :han | :hiragana | :katakana | :hangul | :thai | :lao | :khmer | :myanmar) => :unspaced
    else => if is_shared_by_unspaced_scripts(c) { :unspaced } else { :letter }
  }
}

// Unicode gives no one script to the letters and marks that kana and Han share, such as "ー".
fn is_shared_by_unspaced_scripts(c: Char) -> Bool {
  c is '\u{3000}'..='\u{30ff}' | '\u{ff66}'..='\u{ff9f}'
}

expect Reading("O'Neil,  José").letters == "oneiljose"
expect not Spelling("Memo of 1/11").matches(Spelling("Memo of 11/1"))
expect Spelling("Ask witness 1, 2 or 3.").has_name(Spelling("Witness 1"))
expect not Spelling("Ask witness 12.").has_name(Spelling("Witness 1"))
expect Spelling("Dana Vossler told Dana Voss.").has_name(Spelling("Dana Voss"))
expect not Spelling("Who was it???").has_name(Spelling("???"))
