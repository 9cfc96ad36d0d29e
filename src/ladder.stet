// The local search that search.stet and priced_search.stet both run. Each of those gives it a way
// to score a draft, and to propose new layouts.
//
// The ladder has a rung for the number of layouts that's cheapest so far, for one fewer, and for
// one and two more, since two more can pay where one doesn't. Each move reworks a few layouts of
// one rung's draft, either to improve it or to give a neighbor a better one.
import random { Rng }
import ./budget { Budget, work_per_move, work_to_copy }
import ./draft { Draft }
import ./pattern { Need, Pattern, Press }

// At first, a move may make a draft worse, so as not to get stuck. It may add up to this share of a
// run, divided among the layouts, or else a draft with many would drift far from its best.
const first_tolerance = 0.8

// Of two drafts with as many layouts, the one with the lower score is better.
pub type Score = i128

pub data Scored { draft: Draft, score: Score }

// The drafts that have one number of layouts.
type Rung { current: Scored, best: Scored }

// An attempt to put `added_count` new layouts in place of a few of a draft's.
pub data Move {
  start: read Scored,
  removed: List<Int>,       // the indexes of the layouts that go
  previous: List<Pattern>,  // those layouts
  added_count: Int,
  rival: Score?,  // the score of the draft that the new one would replace on its rung
}

// The new layouts for a move, and the score of the draft that they make.
pub data Proposal { added: List<Pattern>, score: Score }

// What the new layouts have to cover.
pub fn Move.needs(self) -> List<Need> { @start.draft.needs_without(@removed) }

// The highest score that the move may end with, or none if there's no limit. `allowance` turns a
// tolerance into the score that a move within one rung may add.
pub fn Move.ceiling(self, budget: Budget, edit rng: Rng, allowance: fn(F64) -> Score) -> Score? {
  rival = try @rival
  if @added_count != @removed.size { return rival - 1 }

  rival + allowance(budget.tapered(first_tolerance) * rng.float() * rng.float())
}

// The numbers of layouts that a move goes from and to.
fn choose_rungs(cheapest: Int, fewest: Int, edit rng: Rng) -> (Int, Int) {
  to = max(cheapest + [-1, -1, 0, 0, 0, 0, 1, 1, 2][rng.below(9)], fewest)
  (to + [-1, 0, 0, 0, 1][rng.below(5)], to)
}

// Favors a layout that wastes a lot, and others with like runs, which have most to gain from it.
fn choose_layouts(draft: Draft, press: Press, wanted: Int, edit rng: Rng) -> List<Int> {
  layout_count = draft.patterns.size
  drawn = List.filled_by(rng.between(1, 8), _ => rng.below(layout_count))
  first = drawn.max_by(index => draft.waste(index, press)) else panic("at least one was drawn")

  reach = if rng.chance(0.9) { wanted + 1 } else { layout_count }
  var chosen: List<Int> = [first]
  while chosen.size < wanted {
    chosen.push_unique(rng.between(max(first - reach, 0), min(first + reach, layout_count - 1)))
  }

  rng.shuffle(edit chosen)
  chosen
}

// `rungs` are under their numbers of layouts, and no draft can have fewer than `fewest`.
pub type Ladder { press: Press, fewest: Int, cheapest: Int, rungs: Map<Int, Rung> }

pub fn Ladder.new(press: Press, needs: [Need], start: Scored) -> Ladder {
  layout_count = start.draft.patterns.size
  Ladder {
    press,
    fewest: needs.size.ceil_div(press.positions),
    cheapest: layout_count,
    rungs: Map.of_pairs([(layout_count, Rung { current: start, best: start })]),
  }
}

// Returns none if the move that's drawn can't be made.
fn Ladder.choose_move(self, edit rng: Rng) -> Move? {
  (from, to) = choose_rungs(@cheapest, @fewest, edit rng)
  added_count = [1, 2, 2, 3, 3, 3, 3, 4][rng.below(8)]
  removed_count = added_count + from - to
  if not @rungs.has(from) or not (1 <= removed_count <= from) { return none }

  start = @rungs[from].current
  removed = choose_layouts(start.draft, @press, removed_count, edit rng)
  previous = removed.map(index => start.draft.patterns[index])
  Move { start, removed, previous, added_count, rival: @rungs.get(to)?.current.score }
}

fn Move.made_with(self, take proposal: Proposal) -> Scored {
  var next = Scored { draft: @start.draft, score: proposal.score }
  next.draft.replace(@removed, proposal.added)
  next
}

fn Ladder.put(edit self, take next: Scored) {
  layout_count = next.draft.patterns.size
  edit rung = @rungs.get_or_insert_by(layout_count, () => Rung { current: next, best: next })
  if next.score < rung.best.score { rung.best = next }
  rung.current = next
}

fn Ladder.keep_cheapest_rungs(edit self, cost: fn(Scored) -> i128) {
  costs = @rungs.map((count, rung) => (cost(rung.best), count))
  @cheapest = costs.min()?.1 else panic("the cheapest rung is always kept")
  @rungs.retain((count, _) => @cheapest - 1 <= count <= @cheapest + 2)
}

// Makes moves until `work` is spent. `cost` compares drafts that have different numbers of layouts.
pub fn Ladder.climb(
  edit self,
  work: Int,
  seed: Int,
  cost: fn(Scored) -> i128,
  propose: fn(Move, edit Rng, edit Budget) -> Proposal?,
) {
  var rng = random.new(seed), budget = Budget(work)
  while not budget.is_spent() {
    if @choose_move(edit rng) is some(move)
        and take propose(move, edit rng, edit budget) is some(proposal) {
      budget.spend(work_to_copy(move.start.draft.patterns.size))
      @put(move.made_with(proposal))
    }

    budget.spend(work_per_move)
    @keep_cheapest_rungs(cost)
  }
}

// Returns the way to print that `finish` makes of each rung's best draft.
pub fn Ladder.best_ways(self, finish: fn(Draft) -> List<Pattern>) -> List<List<Pattern>> {
  @rungs.map((_, rung) => finish(rung.best.draft))
}
