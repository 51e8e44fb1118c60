// A debate's code, as people read it and type it.
import unicode

pub fn grouped(code: Str) -> Text {
  half = code.size / 2
  "{code[..half]}-{code[half..]}"
}

// Takes a code however it's typed, or a whole link that's been pasted.
pub fn from_typed(typed: Str) -> Text {
  path = typed.cut('#').0.cut('?').0
  code = path.cut_text("/debates/").1 else path
  unicode.split_where(code.upper_ascii(), c => c is not 'A'..='Z' | '0'..='9').join("")
}

expect grouped("B7KBD6HV") == "B7KB-D6HV"

expect from_typed(each(" b7kb-d6hv ", "B7KB D6HV", "https://a.example/debates/B7KBD6HV"))
  == "B7KBD6HV"
