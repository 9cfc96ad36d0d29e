fn mistake_in(file: Str) -> Text {
  _ = parse(file) catch e { return e.text() }
  "no mistake"
}

fn by_key(settings: [Setting]) -> Settings { Map.of(settings, setting => (setting.key, setting)) }

test "headings, settings and items are read with their line numbers" {
  file = """
    spoilage = 3%

    # The cards in every box.
    [Deck  Base game]
    Back=Ember
    4 x Goblin #2
    1\t×\tDragon | back = Lair | stock = Foil
    """
  dragon_settings = by_key([
    Setting { line: 7, key: "back", typed: "Lair" },
    Setting { line: 7, key: "stock", typed: "Foil" },
  ])
  expect parse(file) == Outline {
    top: by_key([Setting { line: 1, key: "spoilage", typed: "3%" }]),
    sections: [
      Section {
        line: 4,
        kind: "deck",
        name: "Base game",
        settings: by_key([Setting { line: 5, key: "back", typed: "Ember" }]),
        items: [
          Item { line: 6, count: "4", name: "Goblin #2", settings: Map() },
          Item { line: 7, count: "1", name: "Dragon", settings: dragon_settings },
        ],
      },
    ],
  }
}

test "a tab in a value is kept as it was typed, and read as a space" {
  paper = parse("paper =\t310\tgsm\t").top["paper"]
  expect paper.typed == "310\tgsm" and paper.value() == "310 gsm"
}

test "a file from Windows reads the same" {
  expect parse("\u{feff}a = 1\r\n[deck B]\r\n1 x C\r\n") == parse("a = 1\n[deck B]\n1 x C")
}

test "a comment can't hide the card on the next line" {
  expect mistake_in("[deck B]\n# Commons\r6 x Spark\n4 x Cinder")
    == "line 2: this line has a line break other than LF or CR LF"
}

test "each mistake is named, with its line" {
  expect mistake_in("[deck Base") == "line 1: a heading has to end with ]"
  expect mistake_in("[deck]") == "line 1: a heading needs a kind and a name, as in [deck Base]"
  expect mistake_in("\nback =") == "line 2: 'back' has no value"
  expect mistake_in("back = A\nBack = B") == "line 2: 'back' is set twice"
  expect mistake_in("4 x Goblin") == "line 1: this belongs under a [deck] or a [pledge] heading"
  expect mistake_in("[deck B]\nGoblin") == "line 2: expected a setting, as in 'back = Ember'"
  expect mistake_in("[deck B]\n1 x A | foil") == "line 2: expected a setting, as in 'back = Ember'"
  expect mistake_in("[deck B]\n1 x A\u{1b}[2J")
    == "line 2: there's a control character on this line"
}

test "a slip in an item isn't taken as part of its name or its count" {
  expect mistake_in("[deck B]\n1000 Cuts")
    == "line 2: expected a count and a name, as in '4 x Goblin'"
  expect mistake_in("[deck B]\n1 x Dragon, stock = Foil")
    == "line 2: put a | between a name and its settings"
}

test "a second setting isn't taken as part of a value or a heading" {
  expect mistake_in("[deck B]\n1 x Diamond | back = Gem, stock = Foil")
    == "line 2: 'back' runs into another setting, as it has a second ="
  expect mistake_in("[deck B]\nback = Ember | spares = 50")
    == "line 2: 'back' runs into another setting, as it has a second ="
  expect mistake_in("[deck Promo, spares = 50]")
    == "line 1: a section's settings go below its heading"
}

test "a setting can't come partway down a list" {
  expect mistake_in("[deck B]\n1 x A\nstock = Foil\n1 x C")
    == "line 3: a section's settings go above its list"
}

test "no text makes the parser panic" (file: Text) { _ = mistake_in(file) }

// What someone might put between two things that they write in a job file.
table Separator | text: Str {
  new_line      | "\n"
  bar           | " | "
  comma         | ", "
  semicolon     | ";"
  space         | " "
  tab           | "\t"
}

test "however things are run together, each setting is read or the file is refused" (
  additions: List<(u8, Separator)>,
) {
  var pieces: List<Text> = ["a = 1", "\n[deck B", "]", "\nb = 2", "\n1 x C", " | c = 3"]
  for number, (place, separator) in additions {
    pieces[Int(place) % pieces.size].add("{separator.text}key{number} = value")
  }

  outline = parse(pieces.join("")) catch _ {
    expect not additions.is_empty()
    return
  }

  in_sections = outline.sections.sum(section => {
    section.settings.size + section.items.sum(item => item.settings.size)
  })

  expect outline.top.size + in_sections == 3 + additions.size
}

// These are all of the line breaks that Unicode has.
test "whichever line break follows a line, the next one is read or the file is refused" {
  lines = ["# a", "a = 1", "# b", "[deck B]", "#", "b = 2", "", "  # c", "1 x C", "2 x D"]
  split = each(1..lines.size)
  line_break = each("\n", "\r\n", "\r", "\u{b}", "\u{c}", "\u{85}", "\u{2028}", "\u{2029}")
  outline = parse(lines[..split].join("\n") + line_break + lines[split..].join("\n")) catch _ {
    expect not line_break.ends_with("\n")
    return
  }

  expect outline.top.size == 1
  expect outline.sections.map(section => (section.settings.size, section.items.size)) == [(1, 2)]
}
