// Jobs that the tests of several modules share.
import ./job { Break, Card, Deck, Job, Pledge, Reward, Stock }
import ./sheet { Grid }

pub fn linen() -> Stock {
  Stock {
    name: "Linen",
    paper: "310 gsm",
    finish: "linen",
    grid: Grid { columns: 3, rows: 2 },
    turn: :left_right,
    plate_price: 100,
    sheet_price: 0.5,
  }
}

pub fn linen_with_breaks() -> Stock {
  Stock {
    ..linen(),
    breaks: [Break { length: 1150, price: 0.375 }, Break { length: 2000, price: 0.3 }],
  }
}

pub fn linen_with_back_plates() -> Stock {
  Stock { ..linen(), plate_price: 60, back_plate_price: 40 }
}

// It needs 330 goblins, 110 dragons and 54 of the foil phoenix.
pub fn small_job() -> Job {
  Job {
    spoilage: 10,
    stocks: [linen(), Stock { ..linen(), name: "Foil", finish: "foil", turn: :top_bottom }],
    decks: [Deck { name: "Base" }, Deck { name: "Bonus", spares: 10 }],
    cards: [
      Card { name: "Goblin", back: "Ember", deck: 0, copies: 3, stock: 0 },
      Card { name: "Dragon", back: "Lair", deck: 0, copies: 1, stock: 0 },
      Card { name: "Phoenix", back: "Ember", deck: 1, copies: 1, stock: 1 },
    ],
    pledges: [
      Pledge { backers: 80, rewards: [Reward { deck: 0, copies: 1 }] },
      Pledge {
        backers: 20,
        rewards: [Reward { deck: 0, copies: 1 }, Reward { deck: 1, copies: 2 }],
      },
    ],
  }
}

pub const small_job_file = """
  spoilage = 10%

  [stock Linen]
  paper = 310 gsm
  finish = linen
  columns = 3
  rows = 2
  turn = left-right
  plate price = 100
  sheet price = 0.50

  [deck Base]
  stock = Linen
  back = Ember
  3 x Goblin
  1 x Dragon | back = Lair

  [pledge Core]
  backers = 80
  1 x Base

  [pledge Deluxe]
  backers = 20
  1 x base
  2 x Bonus

  [deck Bonus]
  stock = Linen
  spares = 10
  1 x Phoenix | stock = Foil | back = Ember

  [stock Foil]
  paper = 310 gsm
  finish = foil
  columns = 3
  rows = 2
  turn = top-bottom
  plate price = 100
  sheet price = 0.5
  """
