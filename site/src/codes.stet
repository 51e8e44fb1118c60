// A debate's code, as people read it and type it.

pub fn grouped(code: Str) -> Text {
  half = code.size / 2
  "{code[..half]}-{code[half..]}"
}

// Takes a code however it's typed, or a whole link that's been pasted.
pub fn from_typed(typed: Str) -> Text {
  code = typed.cut_last('/').1 else typed
  code.replace("-", "").replace(" ", "").upper_ascii()
}

expect grouped("B7KBD6HV") == "B7KB-D6HV"

expect from_typed(each(" b7kb-d6hv ", "B7KB D6HV", "https://a.example/debates/B7KBD6HV"))
  == "B7KBD6HV"
