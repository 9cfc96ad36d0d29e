// The codes that the printer reads. A grid has no room for names, so cards are #1, #2 and so on,
// and backs are b1, b2 and so on.
import ./backs { BackNumber, number_backs }
import ./job { Card }
import ./plan { Plan }
import ./sheet { Side, card_at }

const blank = "-"

pub fn card_code(card: Size) -> Text { "#{card + 1}" }

pub proof fn card_codes_differ(one: Size, other: Size) {
  claim (card_code(one) == card_code(other)) == (one == other)
  claim card_code(one) != blank
}

fn back_code(number: BackNumber) -> Text { "b{number + 1}" }

// Each card has a code for its back, which it shares with just the cards that have the same back.
pub spec fn tell_backs_apart(codes: [Text], cards: [Card]) -> Bool {
  codes.size == cards.size
    and (every code in codes { code != blank })
    and every one in 0..cards.size, other in 0..cards.size {
      (codes[one] == codes[other]) == (cards[one].back == cards[other].back)
    }
}

pub fn back_codes_of(cards: [Card]) -> List<Text> {
  claim tell_backs_apart(result, cards)

  number_backs(cards).map(number => back_code(number))
}

// What's written in each position of a layout's two sides, in rows from the top.
pub data Drawing { front: List<List<Text>>, back: List<List<Text>> }

pub fn Drawing.of(plan: Plan, index: Size, back_codes: [Text]) -> Drawing {
  require index < plan.layouts.size
  proved require tell_backs_apart(back_codes, plan.job.cards)
  spec layout = plan.layouts[index]
  spec stock = plan.job.stocks[layout.stock]
  spec grid = stock.grid

  // The printer centers each side, so an extra row or column on one would shift every back.
  claim result.front.size == grid.rows and every row in result.front { row.size == grid.columns }
  claim result.back.size == grid.rows and every row in result.back { row.size == grid.columns }

  // Behind a card's code is the code of its own back. Behind a blank is a blank, or else what
  // the layout's back plate has there.
  claim every row in 0..grid.rows, column in 0..grid.columns, back_row in 0..grid.rows, back_column in 0..grid.columns {
    if grid.is_same_paper(stock.turn, row, column, back_row, back_column) {
      if card_at(layout.cards, row * grid.columns + column) is some(card) {
        result.front[row][column] == card_code(card)
          and result.back[back_row][back_column] == back_codes[card]
      } else {
        result.front[row][column] == blank
          and result.back[back_row][back_column]
            == if plan.behind(layout, row * grid.columns + column) is some(other) {
              back_codes[other]
            } else {
              blank
            }
      }
    }
  }

  (front, back) = plan.sides(index)
  Drawing {
    front: written(front, card => card_code(card)),
    back: written(back, card => back_codes[card]),
  }
}

inline fn written(side: Side, code: fn(Size) -> Text) -> List<List<Text>> {
  side.map(row => row.map(position => if position is some(card) { code(card) } else { blank }))
}
