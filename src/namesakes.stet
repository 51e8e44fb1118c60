// What each person is called in a debate, where two accounts may have the same name.
import unicode
import ../share/invisible { as_shown, is_visible }
import ./account
import ./debate { Debate }
import ./state { State }

// The Speaker's name, and then the members' in the order that they sat down.
pub fn names_in(db: State, debate: Debate) -> List<Text> {
  tell_apart(people_in(debate).map(id => account.name_of(db, id)))
}

// Picks one person's name from the debate's `names`.
pub fn name_of(user_id: Text, debate: Debate, names: [Text]) -> Text {
  names[people_in(debate).find(user_id) else panic("a debate only names those who took part")]
}

fn people_in(debate: Debate) -> List<Text> { [copy debate.speaker_id] + debate.member_ids }

fn tell_apart(names: [Text]) -> List<Text> {
  // No two people are shown alike.
  claim result.size == names.size
  claim every i in 0..result.size {
    every j in 0..i { key_of(result[i]) != key_of(result[j]) }
  }

  // The first with a name keeps it, and each of the others is given a number.
  claim every at, name in names {
    if names[..at].any(earlier => key_of(earlier) == key_of(name)) {
      any number: Int { number >= 2 and result[at] == numbered(name, number) }
    } else {
      result[at] == name
    }
  }

  keys = names.map(name => key_of(name))
  var shown = List<Text>(), taken = Set.of(keys)
  for at, name in names {
    // `taken` has every account's name, and each numbered one so far, which is no account's.
    invariant shown.size == at and every key in keys { taken.has(key) }
    invariant every i in 0..at {
      if keys[..i].has(keys[i]) {
        taken.has(key_of(shown[i]))
          and not keys.has(key_of(shown[i]))
          and any number: Int { number >= 2 and shown[i] == numbered(names[i], number) }
      } else {
        shown[i] == names[i]
      }
    }

    invariant every i in 0..at {
      every j in 0..i { key_of(shown[i]) != key_of(shown[j]) }
    }

    shown.push(if keys[..at].has(keys[at]) { take_number(name, edit taken) } else { name })
  }

  shown
}

fn take_number(name: Str, edit taken: Set<Key>) -> Text {
  claim any number: Int { number >= 2 and result == numbered(name, number) }
  claim not (old taken).has(key_of(result))
  claim every key: Key {
    taken.has(key) == ((old taken).has(key) or key == key_of(result))
  }

  // Each number that's passed over has a different key in `taken`, so they can't go on for long.
  spec own_digits = digits_in(as_shown(name))
  spec var passed_over = List<Key>()
  var number = 2
  while taken.has(key_of(numbered(name, number))) {
    invariant number == passed_over.size + 2
    invariant every at, key in passed_over {
      taken.has(key) and key.digits == own_digits + decimal(at + 2)
    }

    // The prover finds this by itself, but it's why the keys are different: their digits are.
    prove every i in 0..passed_over.size {
      every j in 0..i { passed_over[i] != passed_over[j] }
    } by {
      distinct_ints_print_differently(i + 2, j + 2)
    }

    proof pigeonhole(passed_over, key => key, taken.keys())
    spec passed_over.push(key_of(numbered(name, number)))
    number += 1
  }

  taken.add(key_of(numbered(name, number)))
  numbered(name, number)
}

fn numbered(name: Str, number: Int) -> Text {
  claim if number >= 0 {
    digits_in(result) == digits_in(as_shown(name)) + decimal(number)
  }

  "{as_shown(name)} ({number})"
}

// Names are the same if their keys are. The `digits` are in `folded` too, so they tell no more
// names apart. They let the prover see, without Unicode's tables, that each number makes a
// different key.
data Key { folded: Text, digits: List<u8> }

// No invisible character counts, even one that shapes a letter. As in a word, İ is a capital of i.
fn key_of(name: Str) -> Key {
  visible = unicode.split_where(name, c => not c.is_space() and not is_visible(c)).join("")
  folded = unicode.name_key(as_shown(visible)).replace("i\u{307}", "i")
  Key { folded, digits: digits_in(name) }
}

fn digits_in(name: Str) -> List<u8> { name.bytes.filter(byte => byte.is_digit()) }
