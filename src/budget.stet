// How much more searching is allowed. It counts work and not time, so that a job gets the same plan
// on every machine.
//
// The unit of work is one pass over a short row of a knapsack's table. The other charges are rough
// estimates in that unit, which keep the time in step with the budget, whichever part of the search
// a job leans on. They also decide where a search stops, so changing any of them changes plans.

// Choosing a move, and ranking the drafts afterward. Every move pays this, even one that can't be
// made, so a search always ends.
pub const work_per_move = 10

// A move that succeeds copies the whole draft.
pub fn work_to_copy(layout_count: Int) -> Int { 8 * layout_count }

// Finding the room on back plates looks at every layout, and at the cards of some.
pub fn work_to_find_rooms(layout_count: Int, positions: Int) -> Int {
  layout_count * (2 + positions / 8)
}

// Each new layout takes a few lists, and copies, shuffles and sorts its needs.
pub fn work_to_rework(need_count: Int) -> Int { 20 + 8 * need_count }

// On a back plate, the needs also have to be grouped by their backs.
pub fn work_to_group(need_count: Int) -> Int { 4 * need_count }

// Testing whether one layout can have a given run takes a division for each need.
pub fn work_to_try_run(need_count: Int) -> Int { need_count }

// Testing two runs on back plates takes a few lists, and sets up a knapsack for each back.
pub fn work_to_try_pair(back_count: Int) -> Int { 20 + 4 * back_count }

// A pass over a row uses vectors, so only a long row takes more than the least.
pub fn work_per_row(positions: Int) -> Int { 1 + positions / 128 }

// A pass that shares out a back plate's free positions also looks up another knapsack's answer.
pub fn work_per_plate_row(free: Int) -> Int { 1 + work_per_row(free) }

pub type Budget { total: Int, left: Int }

pub fn Budget.new(work: Int) -> Budget { Budget { total: work, left: work } }

pub fn Budget.spend(edit self, work: Int) { @left -= work }

pub fn Budget.is_spent(self) -> Bool { @left <= 0 }

// Scales a number down in step with the work that's been spent.
pub fn Budget.tapered(self, at_first: F64) -> F64 { at_first * F64(@left) / F64(@total) }
