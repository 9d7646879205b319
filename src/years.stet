// The two years that the screen can show, worked out once for each change.
import ./journey { longest_journeys }
import ./outlook { Outlook }
import ./plan { weeks_in_year }
import ./plans { Plans }
import ./replay { Replay, is_left_to, is_settled }

pub table Year | title: Str     | words: Str {
  settled      | "Settled year" | "settled year"
  first        | "First year"   | "first year"
}

pub fn Year.other(self) -> Year {
  if self is :settled { :first } else { :settled }
}

pub type Years {
  pub readonly plans: Frozen<Plans>,
  pub readonly settled: Outlook,
  pub readonly first: Outlook,
}
  // Both are years of the plan on screen, and only the first has a changeover in it.
  claim @settled.replay.plan == @plans.on_screen and @first.replay.plan == @plans.on_screen
  claim is_settled(@settled.replay) and @settled.replay == Replay.of(@plans.on_screen)
  // Every site opens the first year with exactly the doses that the plan in force leaves it.
  claim every at, node in @first.replay.plan.nodes {
    is_left_to(node, @first.replay.entry(1, at).opening, Replay.of(@plans.in_force.value))
  }
  claim @settled.journeys == longest_journeys(@settled.replay, @settled.replay)
  claim @first.journeys == longest_journeys(@first.replay, Replay.of(@plans.in_force.value))

pub fn Years.of(take both: Plans) -> Years {
  claim identical(result.plans.value, both)

  settled = Replay.of(both.on_screen)
  replay_in_force = Replay.of(both.in_force.value)
  stock = replay_in_force.stock_left_for(both.on_screen)
  first = Replay.of_changeover(both.on_screen, stock, weeks_in_year)
  Years {
    plans: Frozen.of(both),
    settled: Outlook.of(settled, settled),
    first: Outlook.of(first, replay_in_force),
  }
}

pub fn Years.outlook(self, year: Year) -> read Outlook {
  if year is :settled { @settled } else { @first }
}
