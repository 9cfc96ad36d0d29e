// The gap that search.stet reworks, which is limited only by a number of sheets.
import random { Rng }
import ./budget { Budget, work_to_rework }
import ./pair { two_layouts }
import ./pattern { Need, Pattern, Press }
import ./rework { Gap, chance_to_suit_need, fill, nudged, run_to_suit }

pub data SheetGap { press: Press, count: Int, most_sheets: Int } where count >= 1

pub SheetGap is Gap {
  chance_to_keep_cards = 0.3

  fn layout_count(self) -> Int { @count }

  fn work_per_layout(self, need_count: Int) -> Int { work_to_rework(need_count) }

  fn draw_run(self, previous: Int, edit rng: Rng) -> Int { nudged(previous, edit rng) }

  // The run is drawn even if it isn't used. Skipping that draw would change plans.
  fn draw_run_for(self, need: Need, previous: Int, edit rng: Rng) -> Int? {
    run = run_to_suit(need, previous, edit rng)
    if rng.chance(chance_to_suit_need) { run } else { none }
  }

  fn empty_layout(self, run: Int) -> Pattern {
    Pattern { run: max(run, @press.minimum_run), cards: [] }
  }

  fn cards_for(self, needs: [Need], run: Int, tolerance: Int) -> List<Size> {
    fill(@press, needs, run, tolerance)
  }

  fn add(edit self, layout: Pattern) -> Bool {
    @count -= 1
    @most_sheets -= layout.run
    true
  }

  fn last_layout(self, needs: [Need], edit _budget: Budget) -> Pattern? {
    one = try @press.one_layout(needs)
    if one.run <= @most_sheets { one } else { none }
  }

  fn last_pair(self, needs: [Need], edit budget: Budget) -> List<Pattern>? {
    two_layouts(@press, needs, @most_sheets, edit budget)
  }
}
