// What the creator enters. Stocks, decks and cards refer to each other by their index in the Job.
import ./sheet { Grid, Turn }

// These limits are far beyond any print run, and only keep the arithmetic exact.
pub const max_count = 1_000_000_000

pub type Count = Int where 0 <= it <= max_count
pub type PositiveCount = Int where 1 <= it <= max_count

pub type Money = Decimal(4)
pub type Price = Money where 0 <= it <= 1_000_000_000

pub type Hundredths = Decimal(2)
pub type Percent = Hundredths where 0 <= it <= 100

// Every sheet of a run that reaches `length` costs `price`, unless it reaches a larger break too.
pub data Break { length: PositiveCount, price: Price }
pub type Breaks = List<Break> where every at in 1..it.size { it[at - 1].length < it[at].length }

// One paper with one finish, and the printer's terms for it.
pub data Stock {
  name: Text,
  paper: Text,
  finish: Text,
  grid: Grid,
  turn: Turn,
  plate_price: Price,  // for one layout's front, and its back too unless that has its own price
  back_plate_price: Price? = none,
  sheet_price: Price,
  breaks: Breaks = [],
  minimum_run: PositiveCount = 1,
  run_step: PositiveCount = 1,  // Every run is a multiple of this.
  fills_blanks: Bool = false,
}

// Whether the cost depends on more than the numbers of layouts and of sheets.
pub fn Stock.has_savings(self) -> Bool { not @breaks.is_empty() or @back_plate_price is not none }

pub data Deck { name: Text, spares: Count = 0 }

// `copies` is how many of this card go into one deck.
pub data Card { name: Text, back: Text, deck: Size, copies: PositiveCount, stock: Size }

// Each backer of a pledge gets `copies` of the deck.
pub data Reward { deck: Size, copies: PositiveCount }
pub data Pledge { backers: Count, rewards: List<Reward> }

pub data Job {
  spoilage: Percent,
  stocks: List<Stock>,
  decks: List<Deck>,
  cards: List<Card>,
  pledges: List<Pledge>,
}
  where every card in cards { card.deck < decks.size and card.stock < stocks.size },
    every pledge in pledges {
      every reward in pledge.rewards { reward.deck < decks.size }
    }

// For each deck, lists the indexes of its cards.
pub fn Job.cards_by_deck(self) -> List<List<Size>> {
  var groups = List.filled(@decks.size, List<Size>())
  for index, card in @cards { groups[card.deck].push(index) }
  groups
}

// For each stock, lists the indexes of its cards.
pub fn Job.cards_by_stock(self) -> List<List<Size>> {
  var groups = List.filled(@stocks.size, List<Size>())
  for index, card in @cards { groups[card.stock].push(index) }
  groups
}
