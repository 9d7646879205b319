// Decides whether a change of delivery weeks may be suggested. The search can try anything, since
// it keeps only what passes this check.
import ./plan { weeks_in_year }
import ./replay { Replay }
import ./standing

// No site, in any week of the year, turns away more patients or leaves more boxes unsent.
pub spec fn has_no_new_shortage(before: Replay, after: Replay) -> Bool {
  after.plan.nodes.size == before.plan.nodes.size and every week in 1..=weeks_in_year {
    every at in 0..before.plan.nodes.size {
      after.entry(week, at).unmet <= before.entry(week, at).unmet
        and after.entry(week, at).unfilled <= before.entry(week, at).unfilled
    }
  }
}

pub fn is_safe(before: Replay, after: Replay) -> Bool {
  require after.plan.nodes.size == before.plan.nodes.size
  claim if result { has_no_new_shortage(before, after) }

  keeps_supply(before, after) and keeps_room(before, after)
}

fn keeps_supply(before: Replay, after: Replay) -> Bool {
  require after.plan.nodes.size == before.plan.nodes.size
  claim result == has_no_new_shortage(before, after)

  for week in 1..weeks_in_year + 1 {
    for at in 0..before.plan.nodes.size {
      was = before.entry(week, at)
      now = after.entry(week, at)
      if now.unmet > was.unmet or now.unfilled > was.unfilled { return false }
    }
  }

  true
}

// Crowding isn't just moved to another site. It's compared over the year and not week by week, or
// a site that is overfull at each delivery could never be shifted.
fn keeps_room(before: Replay, after: Replay) -> Bool {
  for at in 0..before.plan.nodes.size {
    was = Crowding.of(before, at)
    now = Crowding.of(after, at)
    if now.worst > was.worst or now.total > was.total { return false }
  }

  true
}

// The boxes that don't fit at a site in its worst week, and added up over all the weeks.
pub data Crowding { worst: Size = 0, total: Size = 0 }

pub Crowding is Ordered

pub fn Crowding.of(year: Replay, at: Size) -> Crowding {
  var crowding = Crowding {}
  for week in 1..=weeks_in_year {
    excess = max(standing.boxes_kept(year, week, at) - year.plan.nodes[at].site.space, 0)
    crowding.worst = max(crowding.worst, excess)
    crowding.total += excess
  }

  crowding
}
