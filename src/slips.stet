// Refuses a card's name or a back that something else seems to have run into. The text can't settle
// whether it's a slip or a real name, so each message says how to put both right.
import unicode
import ./sections { Mistake, is_times_sign }

// Looks for the likes of `4 x Cinder`. The name is trimmed, so a word follows any space.
fn holds_card(name: Str) -> Bool {
  words = unicode.words(name)
  for index in 1..words.size - 1 {
    before = words[index - 1]
    if is_times_sign(words[index]) and before[before.size - 1].is_digit() { return true }
  }

  false
}

pub fn check_name(line: Int, name: Str) {
  if holds_card(name) {
    fail Mistake {
      line,
      message: "a card seems to have run into '{name}'. Put each card on its own line. "
        + "If it's a real name, leave out the space before the x, as in '2x Ore'",
    }
  }
}
