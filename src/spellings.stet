// Refuses a back that looks like an earlier one, but isn't spelled exactly alike. The text can't
// settle whether one back or two were meant, so the message says how to put both right.
import unicode
import ./sections { Mistake, Setting }

fn is_invisible(c: Char) -> Bool {
  c is '\u{ad}' | '\u{200b}'..='\u{200d}' | '\u{2060}' | '\u{feff}'
}

// Invisible characters go first, since one may part two spaces, or a letter from its accent.
fn look_of(back: Str) -> Text {
  visible = unicode.split_where(back, is_invisible).join("")
  unicode.name_key(unicode.words(visible).join(" "))
}

// The first back that had each look.
pub type Spellings { firsts: Map<Text, Setting> }

pub fn Spellings.new() -> Spellings { Spellings { firsts: Map() } }

// The backs have to be added in the order of the file.
pub fn Spellings.add(edit self, back: Setting) {
  first = @firsts.get_or_insert(look_of(back.value()), back)
  if first.typed == back.typed { return }

  fail Mistake {
    line: back.line,
    message: "the back '{back.value()}' looks like '{first.value()}' on line {first.line}, "
      + "but differs in case, spaces, invisible characters or how an accent was typed. "
      + "If they're one back, copy its name from one line to the other. "
      + "If they're two, give one a different name",
  }
}
