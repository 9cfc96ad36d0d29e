import ./demand { Demand }
import ./job { Card, Deck, Job }
import ./plan { Layout }
import ./samples { linen }

// Linen's cards 1 to 3 have a surplus of 100, 0 and 0. Card 0 isn't printed, and card 4 is foil.
fn sample() -> Filler {
  ember = Card { name: "", back: "Ember", deck: 1, copies: 1, stock: 0 }
  job = Job {
    spoilage: 0,
    stocks: [linen(), linen()],
    decks: [Deck { name: "Draft" }, Deck { name: "Base", spares: 100 }],
    cards: [
      Card { ..ember, deck: 0 },
      ember,
      Card { ..ember, back: "Lair" },
      ember,
      Card { ..ember, stock: 1 },
    ],
    pledges: [],
  }

  Filler(Plan.checked(job, Demand.of(job), [
    Layout { stock: 0, run: 100, cards: [1, 1, 2, 3] },
    Layout { stock: 1, run: 100, cards: [4] },
  ]))
}

// Makes a pick for each item of `behind`.
fn picks(stock: Size, run: Int, behind: [Size?]) -> List<Size> {
  var filler = sample()
  behind.map(card => filler.pick(stock, card, run))
}

test "the smallest surplus so far is picked, and a tie goes to the lowest number" {
  expect picks(0, 100, [none; 6]) == [2, 3, 1, 2, 3, 1]
  expect picks(0, 99, [none; 6]) == [2, 3, 2, 3, 1, 2]
}

test "a card has to have the blank's stock, and any back that's behind it" {
  expect picks(1, 100, [none, 4, none]) == [4, 4, 4]
  expect picks(0, 100, [1, 1, 1]) == [3, 1, 3]
  expect picks(0, 100, [2, 2, 2]) == [2, 2, 2]
}

test "picks for one back and picks for any count toward the same surplus" {
  expect picks(0, 100, [2, none, 1, none]) == [2, 3, 1, 2]
}
