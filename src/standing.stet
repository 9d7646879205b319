// How one site fares over the year: the space that it needs, and the weeks that go wrong.
import ./plan { weeks_in_year }
import ./replay { Replay }

pub data Standing {
  peak: Size = 0,  // boxes
  short_weeks: List<Int> = [],
  overfull_weeks: List<Int> = [],
}

// The doses that have to be kept cold in a week: all that was there or arrived, less what was sent
// straight on.
pub spec fn doses_kept(replay: Replay, week: Int, at: Size) -> Int {
  require 1 <= week <= weeks_in_year, at < replay.plan.nodes.size

  entry = replay.entry(week, at)
  entry.opening
    + entry.received * replay.plan.doses_per_box
    - entry.sent * replay.plan.doses_per_box
}

pub spec fn fits(replay: Replay, week: Int, at: Size, boxes: Int) -> Bool {
  require 1 <= week <= weeks_in_year, at < replay.plan.nodes.size

  doses_kept(replay, week, at) <= boxes * replay.plan.doses_per_box
}

// A patient or a site below asked for doses, and didn't get them.
spec fn runs_short(replay: Replay, week: Int, at: Size) -> Bool {
  require 1 <= week <= weeks_in_year, at < replay.plan.nodes.size

  replay.entry(week, at).given < replay.plan.nodes[at].site.demand
    or replay.entry(week, at).unfilled > 0
}

spec fn short_weeks_before(end: Int, replay: Replay, at: Size) -> Int {
  require end <= weeks_in_year + 1, at < replay.plan.nodes.size

  range_list(1, end).count(week => runs_short(replay, week, at))
}

spec fn overfull_weeks_before(end: Int, replay: Replay, at: Size) -> Int {
  require end <= weeks_in_year + 1, at < replay.plan.nodes.size

  range_list(1, end).count(week => not fits(replay, week, at, replay.plan.nodes[at].site.space))
}

// An opened box takes as much room as a full one.
pub fn boxes_kept(replay: Replay, week: Int, at: Size) -> Size {
  require 1 <= week <= weeks_in_year, at < replay.plan.nodes.size
  claim fits(replay, week, at, result) and not fits(replay, week, at, result - 1)

  entry = replay.entry(week, at)
  (entry.closing + entry.given).ceil_div(replay.plan.doses_per_box)
}

pub fn Standing.of(replay: Replay, at: Size) -> Standing {
  require at < replay.plan.nodes.size

  // Every week that goes wrong is listed, and no other week of the year is.
  claim every week in 1..=weeks_in_year {
    result.short_weeks.has(week) == runs_short(replay, week, at)
  }

  claim every week in 1..=weeks_in_year {
    result.overfull_weeks.has(week) == not fits(replay, week, at, replay.plan.nodes[at].site.space)
  }

  // The table shows the lists' sizes, so they hold nothing else, and no week twice.
  claim result.short_weeks.size == short_weeks_before(weeks_in_year + 1, replay, at)
  claim result.overfull_weeks.size == overfull_weeks_before(weeks_in_year + 1, replay, at)

  // A single bad week is enough for the heading to count the site, and for `n` to stop at it.
  claim result.is_short() == any week in 1..=weeks_in_year { runs_short(replay, week, at) }
  claim result.is_overfull() == any week in 1..=weeks_in_year {
    not fits(replay, week, at, replay.plan.nodes[at].site.space)
  }

  // The peak is the smallest refrigerator that would do all year.
  claim every week in 1..=weeks_in_year { fits(replay, week, at, result.peak) }
  claim any week in 1..=weeks_in_year { not fits(replay, week, at, result.peak - 1) }

  var standing = Standing {}
  for week in 1..weeks_in_year + 1 {
    // The prover can find this by itself, but it takes far longer.
    invariant every done in 1..=weeks_in_year {
      standing.short_weeks.has(done) == (done < week and runs_short(replay, done, at))
        and standing.overfull_weeks.has(done)
          == (done < week and not fits(replay, done, at, replay.plan.nodes[at].site.space))
    }

    // Each list has just the bad weeks so far.
    invariant standing.short_weeks.size == short_weeks_before(week, replay, at)
    invariant standing.overfull_weeks.size == overfull_weeks_before(week, replay, at)

    entry = replay.entry(week, at)
    boxes = boxes_kept(replay, week, at)
    standing.peak = max(standing.peak, boxes)
    if entry.unmet > 0 or entry.unfilled > 0 { standing.short_weeks.push(week) }
    if boxes > replay.plan.nodes[at].site.space { standing.overfull_weeks.push(week) }
  }

  standing
}

pub fn Standing.is_short(self) -> Bool { not @short_weeks.is_empty() }

pub fn Standing.is_overfull(self) -> Bool { not @overfull_weeks.is_empty() }
