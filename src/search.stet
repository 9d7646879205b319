// Looks for shifts of delivery weeks that relieve one overfull store. It works in short steps, so
// that the screen stays alive on a large plan.
import ./plan { is_shift_of, weeks_in_year }
import ./replay { Replay, branch_demands, is_settled }
import ./safety { Crowding, has_no_new_crowding, has_no_new_shortage, is_safe, worst_excess }

// `best` is the year with all the shifts found so far. `stock` has the doses that the plan in force
// leaves each site. The search tries each of its `movable` sites in turn, and ends when the store
// has room, a whole round has brought nothing, or the planner stops it.
pub type Search {
  pub readonly store: Size,
  pub readonly before: Frozen<Replay>,
  pub readonly best: Frozen<Replay>,
  pub readonly stock: Frozen<List<Size>>,
  movable: List<Size>,
  steps: Size = 0,
  steps_since_gain: Size = 0,
  is_stopped: Bool = false,
}
  claim is_shift_of(@before.plan, @best.plan)
  claim is_settled(@before.value) and is_settled(@best.value)
  claim identical(@best, @before) or @best.value == Replay.of(@best.plan)
  claim @stock.value.size == @before.plan.nodes.size
  claim identical(@best, @before) or has_no_new_shortage(@before.value, @best.value, @stock.value)
  claim has_no_new_crowding(@before.value, @best.value)

// The site at `at` gets its first delivery in week `to`, and not in week `from`.
pub data Shift { at: Size, from: Int, to: Int }

pub fn Search.new(replay: Replay, store: Size, take stock: List<Size>) -> Search {
  require stock.size == replay.plan.nodes.size
  proved require is_settled(replay)
  claim identical(result.before.value, replay) and result.store == store
  claim result.stock.value == stock

  var movable: List<Size> = []
  for at, node in replay.plan.nodes {
    if node.supplier == store { movable.push(at) }
  }

  // Trying the largest deliveries first tends to need the fewest shifts. The store's own week comes
  // last, since that also changes its supplier's year.
  demands = branch_demands(replay.plan)
  movable.sort_by(at => -demands[at] * replay.plan.nodes[at].site.interval)
  movable.push(store)
  before = Frozen.of(copy replay)
  Search { store, before, best: before, stock: Frozen.of(stock), movable }
}

pub fn Search.is_done(self) -> Bool {
  @is_stopped or @steps_since_gain >= @movable.size or Crowding.of(@best.value, @store).worst == 0
}

// Ends the search early. What it has found so far is as safe as a finished search's shifts.
pub fn Search.stop(edit self) { @is_stopped = true }

// Tries one site in each of its other weeks, and keeps the best of those that are safe.
pub fn Search.step(edit self) {
  // Safety is always measured against the year and the stock that the search began with.
  claim identical(@before, old @before) and @store == old @store
  claim identical(@stock, old @stock)

  at = @movable[@steps % @movable.size]
  @steps += 1
  @steps_since_gain += 1

  start = copy @best.plan
  branch_end = start.branch_end(at)
  for weeks in 1..start.nodes[at].site.interval {
    @consider(Replay.of(start.with_shift(at, at + 1, weeks)))

    // A store that shifts alone falls out of step with its clinics, so try taking them along.
    if branch_end > at + 1 {
      @consider(Replay.of(start.with_shift(at, branch_end, weeks)))
    }
  }
}

fn Search.consider(edit self, take trial: Replay) {
  proved require is_shift_of(@before.plan, trial.plan) and is_settled(trial)
  proved require trial == Replay.of(trial.plan)

  if Crowding.of(trial, @store) >= Crowding.of(@best.value, @store) { return }
  if not is_safe(@before.value, trial, @stock.value) { return }
  @best = Frozen.of(trial)
  @steps_since_gain = 0
}

// Fewer overfull weeks alone don't count, since a shift can just push one past the year's end.
pub fn Search.lowers_peak(self) -> Bool {
  claim result
    == (worst_excess(@best.value, @store, weeks_in_year)
      < worst_excess(@before.value, @store, weeks_in_year))

  Crowding.of(@best.value, @store).worst < Crowding.of(@before.value, @store).worst
}

pub fn Search.shifts(self) -> List<Shift> {
  // Every site that would change is listed, and what's listed is what would happen to it.
  claim every at in 0..@before.plan.nodes.size {
    if @best.plan.nodes[at] != @before.plan.nodes[at] {
      any shift in result { shift.at == at }
    }
  }

  claim every shift in result {
    shift.at < @before.plan.nodes.size
      and shift.from == @before.plan.nodes[shift.at].site.first_week
      and shift.to == @best.plan.nodes[shift.at].site.first_week
      and shift.to != shift.from
  }

  var shifts = List<Shift>()
  for at, node in @before.plan.nodes {
    to = @best.plan.nodes[at].site.first_week
    if to != node.site.first_week { shifts.push(Shift { at, from: node.site.first_week, to }) }
  }

  shifts
}
