// The syntax of a job file: [kind name] headings, `key = value` settings and `4 x name` items.
import unicode

pub data Mistake { line: Int, message: Text }

Mistake is Shown {
  fn text(self) -> Text { "line {@line}: {@message}" }
}

// `typed` is the value just as it was written, without the spaces around it.
pub data Setting { line: Int, key: Text, typed: Text }

// A tab in a value is read as a space.
pub fn Setting.value(self) -> Text { spaced(@typed) }

// Each setting is under its own key.
pub type Settings = Map<Text, Setting>

// A line such as `4 x Goblin | back = Cave`.
pub data Item { line: Int, count: Text, name: Text, settings: Settings }

pub data Section {
  line: Int,
  kind: Text,
  name: Text,
  settings: Settings = Map(),
  items: List<Item> = [],
}

// `top` has the settings that come before the first heading.
pub data Outline { top: Settings, sections: List<Section> }

fn spaced(text: Str) -> Text { text.replace("\t", " ") }

fn first_word(text: Str) -> (Str, Str) {
  (word, rest) = text.cut(' ')
  (word, unicode.trim(rest else ""))
}

fn parse_heading(line: Int, text: Str) -> Section {
  inside = text.trim_prefix("[").strip_suffix("]")
    else fail Mistake { line, message: "a heading has to end with ]" }
  (kind, name) = first_word(unicode.trim(inside))
  if name.is_empty() {
    fail Mistake { line, message: "a heading needs a kind and a name, as in [deck Base]" }
  }

  if name.has('=') {
    fail Mistake { line, message: "a section's settings go below its heading" }
  }

  Section { line, kind: kind.lower_ascii(), name }
}

fn add_setting(edit settings: Settings, line: Int, text: Str) {
  (before, some(after)) = text.cut('=')
    else fail Mistake { line, message: "expected a setting, as in 'back = Ember'" }
  key = spaced(unicode.trim(before)).lower_ascii()
  value = unicode.trim(after)
  if value.is_empty() { fail Mistake { line, message: "'{key}' has no value" } }

  // Taking `Gem, stock = Foil` as a back would print the card on the wrong stock.
  if value.has('=') {
    fail Mistake { line, message: "'{key}' runs into another setting, as it has a second =" }
  }

  if settings.has(key) { fail Mistake { line, message: "'{key}' is set twice" } }
  settings[key] = Setting { line, key, typed: value }
}

pub fn is_times_sign(word: Str) -> Bool { word is "x" | "X" | "×" }

fn parse_item(line: Int, text: Str) -> Item {
  parts = text.split('|').list()
  head = spaced(parts[0])
  (count, rest) = first_word(head)
  (times, name) = first_word(rest)
  if not is_times_sign(times) or name.is_empty() {
    fail Mistake { line, message: "expected a count and a name, as in '4 x Goblin'" }
  }

  // Taking `Dragon, stock = Foil` as a name would print the card on the wrong stock.
  if name.has('=') {
    fail Mistake { line, message: "put a | between a name and its settings" }
  }

  var settings = Settings()
  for part in parts[1..] { add_setting(edit settings, line, part) }
  Item { line, count, name, settings }
}

fn is_line_break(c: Char) -> Bool { c is '\n'..='\r' | '\u{85}' | '\u{2028}' | '\u{2029}' }

pub fn parse(file: Str) -> Outline {
  var top = Settings(), sections = List<Section>()
  for index, raw in file.trim_prefix("\u{feff}").lines() {
    line = index + 1
    typed = unicode.trim(raw)
    text = spaced(typed)

    // An editor may show two lines here, and a comment on the first would hide the second.
    if text.char_list().any(is_line_break) {
      fail Mistake { line, message: "this line has a line break other than LF or CR LF" }
    }

    if text.is_empty() or text.starts_with("#") { continue }
    if text.char_list().any(c => c.is_unsafe_to_print()) {
      fail Mistake { line, message: "there's a control character on this line" }
    }

    if text.starts_with("[") {
      sections.push(parse_heading(line, text))
    } else if text[0].is_digit() {
      edit section = sections.last()
        else fail Mistake { line, message: "this belongs under a [deck] or a [pledge] heading" }
      section.items.push(parse_item(line, typed))
    } else if edit sections.last() is some(section) {
      add_setting(edit section.settings, line, typed)

      // It would look as if it applied only to the items below it.
      if not section.items.is_empty() {
        fail Mistake { line, message: "a section's settings go above its list" }
      }
    } else {
      add_setting(edit top, line, typed)
    }
  }

  Outline { top, sections }
}
