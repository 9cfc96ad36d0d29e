import ./models { needs_of }
import ./samples { linen_with_breaks }

test "one layout uses the backs that its plate holds, and then the free positions" {
  pricing = Pricing(linen_with_breaks(), [0, 1, 2])
  var room = Room(pricing, 1), budget = Budget(1000)
  room.serve(pricing, Pattern { run: 1, cards: [2, 0, 2], plate: 1 })
  room.serve(pricing, Pattern { run: 1, cards: [0, 0, 2], plate: 1 })
  room.serve(pricing, Pattern { run: 1, cards: [1, 1, 1], plate: 0 })
  expect room == Room { plate: 1, held: [2, 0, 2], free: 2 }

  expect room.one_layout(pricing, needs_of([1500, 10]), 499, edit budget) is none
  expect room.one_layout(pricing, needs_of([1500, 10]), 2000, edit budget)
    == Pattern { run: 500, cards: [0, 0, 0, 1], plate: 1 }
  expect room.one_layout(pricing, needs_of([3000, 10]), 2000, edit budget)?.run == 1150
}
