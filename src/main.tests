// These tests run the real main on a simulated machine.
import server/scenarios { CommandResult, run_command, start_command }
import ./audit { audit, audit_filling }
import ./games { Art, DeckList, Design, Game, Sheet, Terms, Tier }
import ./samples { small_job_file }

// Each folder has jobs as NAME.txt, and the plans that they get as NAME_plan.txt.
const basic = embed "../test/basic/"
const quotes = embed "../test/quotes/"
const backs = embed "../test/backs/"
const filled = embed "../test/filled/"

const readme: Str = embed "../README.md"

fn with_tool(scene: fn()) {
  scenarios.run(main, autostart: false, files: [("job.txt", small_job_file)], scene)
}

fn text_in(folder: [(Str, [u8])], name: Str) -> Text {
  file = folder.first_where(one => one.0 == "{name}.txt") else panic("there's no {name}")
  file.1.utf8_lossy()
}

fn expect_plan(job: Str, plan: Str, arguments: Str = "") {
  with_tool(() => {
    expect run_command(arguments, input: job) == CommandResult { stdout: plan }
  })
}

fn expect_stored_plan(folder: [(Str, [u8])], name: Str, arguments: Str = "") {
  expect_plan(text_in(folder, name), text_in(folder, "{name}_plan"), arguments)
}

// `message` is how the message has to begin. If it ends with a newline, it's the whole message.
fn expect_refusal(job: [u8], message: Str) {
  with_tool(() => {
    run = run_command("", input: job)
    expect run.exit_code == 1 and run.stdout == ""
    expect run.stderr.starts_with("cardplan: {message}") and run.stderr.lines().size == 1
  })
}

test "a job is read from a file or from standard input" with scenarios {
  (arguments, input) = each(("job.txt", ""), ("", small_job_file))
  expect_plan(input, text_in(basic, "small_plan"), arguments)
}

fn readme_block(label: Str) -> Str {
  (_, some(rest)) = readme.cut_text("```{label}\n") else panic("README.md has no {label}")
  rest.cut_text("```").0
}

test "the example in README.md prints the plan that's shown there" with scenarios {
  expect_plan(readme_block("job"), readme_block("plan"))
}

test "spares are rounded up to whole decks, and a cost isn't rounded" with scenarios {
  expect_stored_plan(basic, "fractions", "--effort 1")
}

test "surplus is printed where it costs no more than another layout" with scenarios {
  expect_stored_plan(basic, "surplus")
}

test "a job from Windows gets the same plan" with scenarios {
  job = "\u{feff}" + text_in(basic, "surplus").replace("\n", "\r\n")
  expect_plan(job, text_in(basic, "surplus_plan"))
}

test "a mistake in the job exits with 1, and prints no plan" with scenarios {
  (before, after, message) = each(
    ("2 x Bonus", "2 x Promo", "line 25: there's no [deck Promo]\n"),
    ("= 80", "= 1000000000", "the deck Base needs more than 1,000,000,000 of one card\n"),
  )

  expect_refusal(small_job_file.replace(before, after), message)
}

test "a job that needs just over a billion of one card is refused" with scenarios {
  expect_refusal(text_in(basic, "too_many"), "the deck Base needs more than")
}

test "a job that isn't UTF-8 is refused" with scenarios {
  expect_refusal([u8(0xe9)], "the job file isn't UTF-8 text\n")
}

// A job whose deck Base has these lines, from line 19 on.
fn job_with_base(lines: Str) -> Text {
  terms = "columns = 3\nrows = 2\nturn = left-right\nplate price = 100\nsheet price = 0.5"
  """
    spoilage = 0%
    [stock Linen]
    paper = 63 x 88 mm
    finish = linen
    {terms}
    [stock Foil]
    paper = silver board
    finish = foil
    {terms}
    [deck Base]
    {lines}
    [pledge Core]
    backers = 100
    1 x Base
    """
}

test "a deck's unknown stock is refused, even if each card has its own" with scenarios {
  job = job_with_base("stock = Nowhere\nback = Ember\n6 x Phoenix | stock = Foil")
  expect_refusal(job, "line 19: there's no [stock Nowhere]\n")
}

test "a card that has run into a name or a back is refused" with scenarios {
  (lines, line) = each(
    ("back = Ember\n2 x Spark, 4 x Cinder", 21),
    ("back = Ember\n6 x Spark\t4 x Cinder", 21),
    ("back = Pickaxe 5 X Coal Seam\n1 x Canary", 20),
    ("back = Ember\n1 x Goblin\n1 x Dragon | back = Cave4\t×\tCinder", 22),
  )

  expect_refusal(job_with_base("stock = Linen\n{lines}"), "line {line}:")
}

test "a setting that has run into a name or a back is refused" with scenarios {
  (lines, line) = each(
    ("back = Ember\n5 x Spark\n1 x Diamond, stock: Foil", 22),
    ("back = Ember, spares: 50\n6 x Spark", 20),
    ("back = Ember\n5 x Spark\n1 x Diamond | back = Gem, stock: Foil", 22),
    ("back = Ember\n5 x Spark\n1 x Diamond | back = Gem (Stock : Foil)", 22),
  )

  expect_refusal(job_with_base("stock = Linen\n{lines}"), "line {line}:")
}

test "a back that looks like an earlier one is refused at its line" with scenarios {
  (name, message) = each(
    ("capitals", "line 20: the back 'ember' looks like 'Ember' on line 15,"),
    ("invisible", "line 19: the back 'Em\u{200b}ber' looks like 'Ember' on line 15,"),
    ("accent", "line 29: the back 'Cafe\u{301}' looks like 'Caf\u{e9}' on line 24,"),
    ("spaces", "line 20: the back 'Waking \u{a0}Dragon' looks like 'Waking Dragon' on line 15,"),
    ("tab_and_space", "line 20: the back 'Old Lair' looks like 'Old Lair' on line 15,"),
  )

  expect_refusal(text_in(backs, name), message)
}

test "backs that can be told apart are each printed" with scenarios {
  expect_stored_plan(backs, "different")
}

test "backs with a tab in the same place are one, and it's shown as a space" with scenarios {
  expect_stored_plan(backs, "tabs")
}

test "real names that only come near to a slip are printed in full" with scenarios {
  expect_stored_plan(basic, "real_names")
}

test "a job with a real quote gets its plan and its bill" with scenarios {
  name =
    each("longer_run", "fewer_layouts", "both_savings", "shared_plate", "three_stocks", "two_boxes")
  expect_stored_plan(quotes, name)
}

test "a mistake in a quote is refused at its line" with scenarios {
  breaks = "sheet price from 500 = 0.48\nsheet price from 2000 = 0.45\nsheet price from"
  (before, after, line) = each(
    ("sheet price from", breaks, 12),
    ("sheet price =", "plate price = 100\nsheet price =", 10),
    ("back plate price = 40\n", "", 2),
  )

  expect_refusal(text_in(quotes, "both_savings").replace(before, after), "line {line}:")
}

test "a stock that fills its blanks shows them like any other position" with scenarios {
  name = each("promos", "mixed_backs", "two_layouts", "two_stocks", "longer_run")
  expect_stored_plan(filled, name)
}

test "naming a card to fill the blanks is refused at its line" with scenarios {
  job = text_in(filled, "promos").replace("= yes", "= Phoenix")
  expect_refusal(job, "line 12: fill blanks must be yes or no, not 'Phoenix'\n")
}

test "a missing file or a wrong option exits with 2" with scenarios {
  with_tool(() => {
    expect run_command("x")
      == CommandResult { exit_code: 2, stderr: "cardplan: \"x\": no such file or folder\n" }
    expect run_command("--fast job.txt").exit_code == 2
    no_effort = run_command("--effort 0 job.txt")
    expect no_effort.exit_code == 2 and no_effort.stdout == ""
    expect no_effort.stderr.contains("effort")
    expect run_command("--help").stdout.contains("usage")
  })
}

test "a reader that goes away ends the tool with 141" with scenarios {
  with_tool(() => {
    process = start_command("job.txt")
    process.close_output()
    expect process.wait_for_exit(1m) == 141
  })
}

fn printed_plan(game: Game) -> Text {
  run = run_command("--effort 1", input: game.file())
  expect run.exit_code == 0 and run.stderr == ""
  run.stdout
}

// A plan that keeps its blanks has more rules to check, so filling is left to `fill_and_audit`.
fn plan_and_audit(drawn: Game) {
  game = drawn.without_filling()
  with_tool(() => audit(game, printed_plan(game)))
}

test "following the printed plan gives every backer the right cards" (game: Game) with scenarios {
  set_time_limit(120s)
  plan_and_audit(game.without_savings())
}

test "following the plan works for many small games" (game: Game) with scenarios {
  set_time_limit(120s)
  plan_and_audit(game.scaled_down().without_savings())
}

test "following a plan from a real quote gives the right cards, at the price on the bill" (
  game: Game,
) with scenarios {
  set_time_limit(120s)
  plan_and_audit(game)
}

test "following a plan from a real quote works for many small games" (game: Game) with scenarios {
  set_time_limit(120s)
  plan_and_audit(game.scaled_down())
}

fn fill_and_audit(game: Game) {
  with_tool(() => audit_filling(game, printed_plan(game.without_filling()), printed_plan(game)))
}

test "filling gives each blank the right card, and changes nothing else" (
  game: Game,
  fills: [Bool; 2],
) with scenarios {
  set_time_limit(120s)
  fill_and_audit(each(game, game.scaled_down()).with_filling(fills))
}

test "filling keeps to the back plates that layouts share" (seed: u64) with scenarios {
  set_time_limit(120s)
  fill_and_audit(Game.of_shared_plates(seed).with_filling([true, true]))
}

// Each of these games takes a few seconds to plan.
type Seed = u64 where it < 16

test "following the plan works for decks that fill their sheets" (seed: Seed) with scenarios {
  set_time_limit(120s)
  plan_and_audit(Game.of_full_sheets(seed))
}

test "following the plan works on the longest and widest sheets" with scenarios {
  set_time_limit(120s)
  wide = Terms {
    sheet: Sheet { columns: 50, rows: 2 },
    tumbles: each(false, true),
    plate_price: 1_2500,
    sheet_price: 425,
    minimum: 10,
    step: none,
  }

  deck = DeckList {
    stock: 1,
    back: :ember,
    is_spelled_out: false,
    spares: 7,
    designs: [
      Design { copies: 4, stock: none, back: none },
      Design { copies: 1, stock: none, back: :accented },
      Design { copies: 3, stock: 0, back: none },
    ],
  }

  plan_and_audit(Game {
    spoilage: 5_27,
    stocks: [wide, Terms { ..wide, sheet: Sheet { columns: 2, rows: 50 } }],
    decks: [deck, DeckList { ..deck, stock: 0, back: :lair, spares: none }],
    tiers: [
      Tier { backers: 1820, copies: [1, 0, 0, 0] },
      Tier { backers: 24, copies: [6, 3, 0, 0] },
    ],
    has_pledges_first: true,
  })
}

test "following the plan works for a game of ordinary size" with scenarios {
  set_time_limit(120s)
  linen = Terms {
    sheet: Sheet { columns: 6, rows: 3 },
    tumbles: false,
    plate_price: 62_5000,
    sheet_price: 3825,
    minimum: 240,
    step: 25,
  }

  decks = List.filled_by(4, deck => DeckList {
    stock: deck / 3,
    back: Art.all[deck],
    is_spelled_out: false,
    spares: 15 * deck,
    designs: List.filled_by([70, 30, 25, 12][deck], card => Design {
      copies: 1 + card % 3,
      stock: if card == 7 { 1 } else { none },
      back: if card % 10 == 9 { :lair } else { none },
    }),
  })

  plan_and_audit(Game {
    spoilage: 2_50,
    stocks: [
      linen,
      Terms { ..linen, sheet: Sheet { columns: 11, rows: 10 }, tumbles: true, sheet_price: 2_1500 },
    ],
    decks,
    tiers: [
      Tier { backers: 1820, copies: [1, 0, 0, 1] },
      Tier { backers: 455, copies: [1, 1, 1, 1] },
      Tier { backers: 24, copies: [6, 3, 2, 0] },
    ],
    has_pledges_first: false,
  })
}
