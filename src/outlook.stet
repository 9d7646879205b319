// Everything that the screen shows about one year of a plan.
import ./journey { Journey, longest_journeys }
import ./replay { Replay, branch_demands }
import ./standing { Standing }

// Each list has an item for each of the plan's nodes.
pub type Outlook {
  pub readonly replay: Replay,
  pub readonly standings: List<Standing>,
  pub readonly journeys: List<Journey?>,
  pub readonly demands: List<Size>,
}
  // The peaks and the bad weeks that are shown are those of this year, and of the right site.
  claim @standings.size == @replay.plan.nodes.size
  claim every at in 0..@standings.size { @standings[at] == Standing.of(@replay, at) }
  claim @demands == branch_demands(@replay.plan)

// The boxes that the sites on one level need at their peaks, and the boxes that they have room for.
pub data Level { peak: Size = 0, space: Size = 0 }

// The year opens with the doses that `replay_in_force` leaves.
pub fn Outlook.of(take replay: Replay, replay_in_force: Replay) -> Outlook {
  claim identical(result.replay, replay)
    and result.journeys == longest_journeys(replay, replay_in_force)

  standings = List.filled_by(replay.plan.nodes.size, at => Standing.of(replay, at))
  journeys = longest_journeys(replay, replay_in_force)
  demands = branch_demands(replay.plan)
  Outlook { replay, standings, journeys, demands }
}

pub fn Outlook.overfull_sites(self) -> Size { @standings.count(site => site.is_overfull()) }

pub fn Outlook.short_sites(self) -> Size { @standings.count(site => site.is_short()) }

// `level` adds up the sites at this depth, among the plan's first `count`.
spec fn is_total_of(level: Level, depth: Int, outlook: Outlook, count: Int) -> Bool {
  require count <= outlook.replay.plan.nodes.size

  nodes = outlook.replay.plan.nodes
  sites = range_list(0, count)
  level.peak
      == sites.sum(at => if nodes[at].level == depth { outlook.standings[at].peak } else { 0 })
    and level.space
      == sites.sum(at => if nodes[at].level == depth { nodes[at].site.space } else { 0 })
}

pub fn Outlook.levels(self) -> List<Level> {
  claim every node in @replay.plan.nodes { node.level < result.size }
  claim every depth in 0..result.size {
    is_total_of(result[depth], depth, self, @replay.plan.nodes.size)
  }

  var levels = List<Level>()
  for at, node in @replay.plan.nodes {
    invariant every done in 0..at { @replay.plan.nodes[done].level < levels.size }
    invariant every depth in 0..levels.size { is_total_of(levels[depth], depth, self, at) }

    levels.grow_to(node.level + 1, Level {})
    levels[node.level].peak += @standings[at].peak
    levels[node.level].space += node.site.space
  }

  levels
}
