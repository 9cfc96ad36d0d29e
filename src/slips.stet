// Refuses a card's name or a back that something else seems to have run into. The text can't settle
// whether it's a slip or a real name, so each message says how to put both right.
import unicode
import ./sections { Mistake, is_times_sign }

// Looks for the likes of `4 x Cinder`. The name is trimmed, so a word follows any space.
fn holds_card(name: Str) -> Bool {
  words = unicode.words(name)
  for index in 1..words.size - 1 {
    before = words[index - 1]
    if is_times_sign(words[index]) and before[before.size - 1].is_digit() { return true }
  }

  false
}

// An accent that's typed as a separate character is part of its letter.
fn ends_with_letter(text: Str) -> Bool {
  if text.is_empty() { return false }
  last = text[unicode.grapheme_start(text, text.size - 1)..]
  unicode.is_letter(last.char_list()[0])
}

fn ends_with_key(text: Str) -> Bool {
  lower = unicode.trim(text).lower_ascii()
  ["stock", "back", "spares"].any(key => {
    lower.strip_suffix(key) is some(before) and not ends_with_letter(before)
  })
}

// Looks for the likes of `stock: Foil`.
fn holds_setting(name: Str) -> Bool {
  (head, some(_)) = name.cut_last(':') else return false
  head.split(':').any(part => ends_with_key(part))
}

pub fn check_name(line: Int, name: Str) {
  if holds_card(name) {
    fail Mistake {
      line,
      message: "a card seems to have run into '{name}'. Put each card on its own line. "
        + "If it's a real name, leave out the space before the x, as in '2x Ore'",
    }
  }

  if holds_setting(name) {
    fail Mistake {
      line,
      message: "a setting seems to have run into '{name}'. Put a card's setting after a |, as in "
        + "'| stock = Foil', and a deck's on its own line above the cards, as in 'spares = 50'. "
        + "If it's a real name, use a dash for the colon, as in 'Rolling Stock - Caboose'",
    }
  }
}
