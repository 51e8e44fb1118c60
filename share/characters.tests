// For tests that try every character of some kind.
import unicode

// `property` is one of Unicode's, such as "Greek" or "Cased_Letter".
pub fn characters_in(property: Str) -> List<Char> {
  var found = List<Char>()
  for range in (unicode.property_ranges(property) else panic("it's known")).chunks(2) {
    for code in range[0]..=range[1] {
      found.push(Char.of(u32(code)) else panic("it's a character"))
    }
  }

  found
}
