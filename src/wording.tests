// Returns each character that has this Unicode property.
fn characters_with(property: Str) -> List<Char> {
  ranges = unicode.property_ranges(property) else panic("there's no such property")
  var found = List<Char>()
  for range in ranges.chunks(2) {
    for code in range[0]..=range[1] { found.push(Char.of(u32(code)) else panic("it's listed")) }
  }

  found
}

fn is_named(name: Str, text: Str) -> Bool { Spelling(text).has_name(Spelling(name).letters) }

test "no character of writing that runs words together hides a name, beside it or at its end" {
  script = each("Han", "Hiragana", "Katakana", "Hangul", "Thai", "Lao", "Khmer", "Myanmar")
  for c in characters_with("Script_Extensions={script}") {
    expect is_named("Dana Voss", "{c}Dana Voss{c}")
    expect is_named("{c}山{c}", "ex{c}山{c}CEO")
  }
}
