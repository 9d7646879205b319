// Decides whether a change of delivery weeks may be suggested. The search can try anything, since
// it keeps only what passes this check.
import ./plan { Plan, weeks_in_year }
import ./replay { Entry, Replay }
import ./standing

// Delivery weeks and the leftovers in opened boxes can take thousands of years to line up again, so
// looking ahead has to stop somewhere.
const last_week_checked = 10 * weeks_in_year

// How far ahead the planner is promised no new shortage. Only the rule below uses this. Keep it
// apart from `last_week_checked`, so that a check that stopped sooner would fail its proof.
const last_week_promised = 10 * weeks_in_year

// The rule that every suggestion keeps, whichever of its shifts are ticked. `before` and `after`
// are settled years, and `stock` has the doses that the plan in force leaves each site.
//
// It compares the settled year, ten years of the changeover, and ten settled years. The first of
// those looks redundant, but its 52 weeks are the replay that the planner sees, and it's only
// tested that a longer replay begins with the same weeks.
pub spec fn has_no_new_shortage(before: Replay, after: Replay, stock: [Size]) -> Bool {
  require after.plan.nodes.size == before.plan.nodes.size, stock.size == before.plan.nodes.size

  never_lacks_more(before, after)
    and never_lacks_more(
      Replay.of_changeover(before.plan, stock, last_week_promised),
      Replay.of_changeover(after.plan, stock, last_week_promised),
    )
    and never_lacks_more(
      Replay.of(before.plan, last_week_promised),
      Replay.of(after.plan, last_week_promised),
    )
}

// No site, in any week that was played, turns away more patients or leaves more boxes unsent.
spec fn never_lacks_more(before: Replay, after: Replay) -> Bool {
  after.plan.nodes.size == before.plan.nodes.size
    and after.last_week == before.last_week
    and every week in 1..=before.last_week {
      every at in 0..before.plan.nodes.size {
        after.entry(week, at).unmet <= before.entry(week, at).unmet
          and after.entry(week, at).unfilled <= before.entry(week, at).unfilled
      }
    }
}

// Suggestions that are accepted one after another are safe together, in each of the comparisons.
pub proof fn safe_shifts_add_up(first: Replay, second: Replay, third: Replay) {
  require never_lacks_more(first, second), never_lacks_more(second, third)
  claim never_lacks_more(first, third)
}

// No site has more boxes that don't fit, in its worst week or over the year.
pub spec fn has_no_new_crowding(before: Replay, after: Replay) -> Bool {
  after.plan.nodes.size == before.plan.nodes.size and every at in 0..before.plan.nodes.size {
    worst_excess(after, at, weeks_in_year) <= worst_excess(before, at, weeks_in_year)
      and total_excess(after, at, weeks_in_year) <= total_excess(before, at, weeks_in_year)
  }
}

spec fn excess_in(replay: Replay, week: Int, at: Size) -> Int {
  require 1 <= week <= weeks_in_year, at < replay.plan.nodes.size

  boxes = standing.doses_kept(replay, week, at).ceil_div(replay.plan.doses_per_box)
  max(boxes - replay.plan.nodes[at].site.space, 0)
}

// The most boxes that don't fit in any of the year's first `weeks`.
pub spec fn worst_excess(replay: Replay, at: Size, weeks: Int) -> Int {
  require weeks <= weeks_in_year, at < replay.plan.nodes.size

  if weeks <= 0 {
    0
  } else {
    max(worst_excess(replay, at, weeks - 1), excess_in(replay, weeks, at))
  }
}

spec fn total_excess(replay: Replay, at: Size, weeks: Int) -> Int {
  require weeks <= weeks_in_year, at < replay.plan.nodes.size

  range_list(1, weeks + 1).sum(week => excess_in(replay, week, at))
}

// `stock` has the doses that the plan in force leaves each site.
pub fn is_safe(before: Replay, after: Replay, stock: [Size]) -> Bool {
  require after.plan.nodes.size == before.plan.nodes.size, after.last_week == before.last_week
  require stock.size == before.plan.nodes.size
  claim result == (has_no_new_crowding(before, after) and has_no_new_shortage(before, after, stock))

  keeps_room(before, after) and causes_no_shortage(before, after, stock)
}

// The part of `is_safe` that the planner can't waive, unlike crowding.
pub fn causes_no_shortage(before: Replay, after: Replay, stock: [Size]) -> Bool {
  require after.plan.nodes.size == before.plan.nodes.size, after.last_week == before.last_week
  require stock.size == before.plan.nodes.size
  claim result == has_no_new_shortage(before, after, stock)

  // The settled years are already played, so they can refuse a shift without a ten-year replay.
  keeps_supply(before, after)
    and keeps_changeover_supply(before.plan, after.plan, stock)
    and keeps_later_supply(before, after)
}

fn keeps_supply(before: Replay, after: Replay) -> Bool {
  require after.plan.nodes.size == before.plan.nodes.size, after.last_week == before.last_week
  claim result == never_lacks_more(before, after)

  for week in 1..before.last_week + 1 {
    for at in 0..before.plan.nodes.size {
      if lacks_more(after.entry(week, at), before.entry(week, at)) { return false }
    }
  }

  true
}

// A site that waits longer for one delivery can run out, or then order more than its store has.
fn keeps_changeover_supply(before: Plan, after: Plan, stock: [Size]) -> Bool {
  require after.nodes.size == before.nodes.size, stock.size == before.nodes.size

  keeps_supply(
    Replay.of_changeover(before, stock, last_week_checked),
    Replay.of_changeover(after, stock, last_week_checked),
  )
}

// The next year isn't a copy of this one, so a shift's shortage can fall after week 52.
fn keeps_later_supply(before: Replay, after: Replay) -> Bool {
  require after.plan.nodes.size == before.plan.nodes.size

  keeps_supply(Replay.of(before.plan, last_week_checked), Replay.of(after.plan, last_week_checked))
}

fn lacks_more(now: Entry, was: Entry) -> Bool {
  now.unmet > was.unmet or now.unfilled > was.unfilled
}

// Crowding isn't just moved to another site. It's compared over the year and not week by week, or
// a site that is overfull at each delivery could never be shifted.
fn keeps_room(before: Replay, after: Replay) -> Bool {
  require after.plan.nodes.size == before.plan.nodes.size
  claim result == has_no_new_crowding(before, after)

  for at in 0..before.plan.nodes.size {
    was = Crowding.of(before, at)
    now = Crowding.of(after, at)
    if now.worst > was.worst or now.total > was.total { return false }
  }

  true
}

// The boxes that don't fit at a site in its worst week, and added up over all the weeks.
pub data Crowding { worst: Size = 0, total: Size = 0 }

pub Crowding is Ordered

pub fn Crowding.of(replay: Replay, at: Size) -> Crowding {
  require at < replay.plan.nodes.size
  claim result.worst == worst_excess(replay, at, weeks_in_year)
  claim result.total == total_excess(replay, at, weeks_in_year)

  var crowding = Crowding {}
  for week in 1..weeks_in_year + 1 {
    invariant crowding.worst == worst_excess(replay, at, week - 1)
    invariant crowding.total == total_excess(replay, at, week - 1)

    excess = max(standing.boxes_kept(replay, week, at) - replay.plan.nodes[at].site.space, 0)
    crowding.worst = max(crowding.worst, excess)
    crowding.total += excess
  }

  crowding
}
