// Jobs that the tests of several modules share.
import ./job { Card, Deck, Job, Pledge, Reward, Stock }
import ./sheet { Grid }

pub fn linen() -> Stock {
  Stock {
    name: "Linen",
    paper: "310 gsm",
    finish: "linen",
    grid: Grid { columns: 3, rows: 2 },
    turn: :left_right,
    plate_price: 100,
    sheet_price: 0.5,
  }
}

// It needs 330 goblins, 110 dragons and 54 of the foil phoenix.
pub fn small_job() -> Job {
  Job {
    spoilage: 10,
    stocks: [linen(), Stock { ..linen(), name: "Foil", finish: "foil", turn: :top_bottom }],
    decks: [Deck { name: "Base" }, Deck { name: "Bonus", spares: 10 }],
    cards: [
      Card { name: "Goblin", back: "Ember", deck: 0, copies: 3, stock: 0 },
      Card { name: "Dragon", back: "Lair", deck: 0, copies: 1, stock: 0 },
      Card { name: "Phoenix", back: "Ember", deck: 1, copies: 1, stock: 1 },
    ],
    pledges: [
      Pledge { backers: 80, rewards: [Reward { deck: 0, copies: 1 }] },
      Pledge {
        backers: 20,
        rewards: [Reward { deck: 0, copies: 1 }, Reward { deck: 1, copies: 2 }],
      },
    ],
  }
}
