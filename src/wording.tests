import random

// Returns each character that has this Unicode property.
fn characters_with(property: Str) -> List<Char> {
  ranges = unicode.property_ranges(property) else panic("there's no such property")
  var found = List<Char>()
  for range in ranges.chunks(2) {
    for code in range[0]..=range[1] { found.push(Char.of(u32(code)) else panic("it's listed")) }
  }

  found
}

fn is_named(name: Str, text: Str) -> Bool { Spelling(text).has_name(Spelling(name)) }

fn are_alike(one: Str, other: Str) -> Bool {
  share_a_key = words_keys(one).any(key => words_keys(other).has(key))
  expect Spelling(one).matches(Spelling(other)) == share_a_key
  share_a_key
}

// Expects these to be the same words, and each to be found as a name where the other is written.
fn check_match(one: Str, other: Str) {
  expect are_alike(one, other)
  expect is_named(one, "Ask {other} now.") and is_named(other, "Ask {one} now.")
}

test "no character of writing that runs words together hides a name, beside it or at its end" {
  script = each("Han", "Hiragana", "Katakana", "Hangul", "Thai", "Lao", "Khmer", "Myanmar")
  for c in characters_with("Script_Extensions={script}") {
    expect is_named("Dana Voss", "{c}Dana Voss{c}")
    expect is_named("{c}山{c}", "ex{c}山{c}CEO")
  }
}

// `text_search.fold` drops accents, and whatever it makes alike has to stay so.
fn check_forms(word: Str) {
  for form in [unicode.upper(word), unicode.lower(word), text_search.fold(unicode.nfc(word))] {
    check_match(word, form)
  }
}

test "every letter matches its capitals, its small form and its form without accents" {
  for c in characters_with("Cased") {
    for word in ["{c}x", "x{c}x", "x{c}"] { check_forms(word) }
  }
}

test "so does a drawn word, whatever accents or punctuation its letters have" (seed: u64) {
  var rng = random.new(seed)
  letters = characters_with("Changes_When_Casemapped")
  widening = letters.filter(c => unicode.upper("{c}").char_count() > 1)
  pools = [letters, widening, "եւվիαιωi -'\u{301}\u{306}\u{308}\u{345}".char_list()]
  for _ in 0..200 {
    var word = "x"
    for _ in 0..4 {
      pool = pools[rng.below(pools.size)]
      word.push_char(pool[rng.below(pool.size)])
    }

    check_forms(word)
  }
}

test "letters that have two forms in capitals join no other words, and hide no name" {
  for (one, other) in [("Μάρα", "Μαίρα"), ("կով", "կու")] {
    expect not are_alike(one, other) and not is_named(one, other) and not is_named(other, one)
  }

  expect is_named("Ιωάννα", "Η Ιωάννα") and is_named("Վահե", "Եթե Վահե")
  check_match("Գևորգ", "Գ Ե Ւ Ո Ր Գ")
  check_match("ԳԵՒՈՐԳ", "ԳԵՎՈՐԳ")
}
