import ./demand { Demand }
import ./plan { Layout }
import ./samples { small_job }

test "backs share a code only if they're spelled exactly alike" {
  cards =
    ["Ember", "Lair", "ember", "Ember", "Lair 2"].map(back => Card { ..small_job().cards[0], back })
  expect back_codes_of(cards) == ["b1", "b2", "b3", "b1", "b4"]
}

test "each side is drawn in codes" {
  job = small_job()
  plan = Plan.checked(job, Demand.of(job), [
    Layout { stock: 0, run: 110, cards: [0, 0, 0, 1] },
    Layout { stock: 1, run: 54, cards: [2] },
  ])
  expect Drawing.of(plan, 0, back_codes_of(job.cards)) == Drawing {
    front: [["#1", "#1", "#1"], ["#2", "-", "-"]],
    back: [["b1", "b1", "b1"], ["-", "-", "b2"]],
  }
}
