// Everything that the screen shows about a plan, worked out once for each change.
import ./journey { Journey, longest_journeys }
import ./plan { Plan }
import ./replay { Replay, branch_demands }
import ./standing { Standing }

// Each list has an item for each of the plan's nodes.
pub type Outlook {
  pub readonly year: Replay,
  pub readonly standings: List<Standing>,
  pub readonly journeys: List<Journey?>,
  pub readonly demands: List<Size>,
}
  // The peaks and the bad weeks that are shown are those of this year, and of the right site.
  claim @standings.size == @year.plan.nodes.size
  claim every at in 0..@standings.size { @standings[at] == Standing.of(@year, at) }

// The boxes that the sites on one level need at their peaks, and the boxes that they have room for.
pub data Level { peak: Size = 0, space: Size = 0 }

pub fn Outlook.of(take tree: Plan) -> Outlook {
  claim identical(result.year.plan, tree)

  year = Replay.of(tree)
  standings = List.filled_by(year.plan.nodes.size, at => Standing.of(year, at))
  journeys = longest_journeys(year)
  demands = branch_demands(year.plan)
  Outlook { year, standings, journeys, demands }
}

pub fn Outlook.levels(self) -> List<Level> {
  var levels = List<Level>()
  for at, node in @year.plan.nodes {
    levels.grow_to(node.level + 1, Level {})
    levels[node.level].peak += @standings[at].peak
    levels[node.level].space += node.site.space
  }

  levels
}
