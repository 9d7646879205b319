// Follows doses through a replay, to find how long they spend between entering the tree and
// reaching a patient. Every site uses its oldest doses first.
import ./plan { weeks_in_year }
import ./replay { Replay, first_played_week }

// The age of the oldest dose that a site held during the year. If `is_unknown`, it held a dose of
// the made-up first stock, so the real age could be shorter or longer.
pub data Journey { weeks: Size, is_unknown: Bool = false }

// Doses that entered the tree in the same week.
data Batch { entered: Int, doses: Size }

const before_the_replay = first_played_week - 1

// Returns the longest journey to each site, or none for a site that never held a dose. The year
// opens with the doses that `replay_in_force` leaves, so a settled year is passed as both.
pub fn longest_journeys(replay: Replay, replay_in_force: Replay) -> List<Journey?> {
  left = shelves_in_week_one(replay_in_force)
  var shelves = replay.plan.positions_in(replay_in_force.plan).map(position => {
    if position is some(was) { left[was] } else { Deque<Batch>() }
  })

  var longest = List<Journey?>.filled(shelves.size, none)
  for week in 1..=weeks_in_year {
    for at in 0..shelves.size {
      receive(edit shelves, replay, week, at)
      if shelves[at].first() is some(oldest) { longest[at] = longer(longest[at], oldest, week) }
      _ = take_oldest(edit shelves[at], replay.entry(week, at).given)
    }
  }

  longest
}

fn shelves_in_week_one(settled: Replay) -> List<Deque<Batch>> {
  var shelves = List.filled(settled.plan.nodes.size, Deque<Batch>())
  for at, edit shelf in shelves {
    stock_up(edit shelf, before_the_replay, settled.entry(first_played_week, at).opening)
  }

  for week in first_played_week..1 {
    for at in 0..shelves.size {
      receive(edit shelves, settled, week, at)
      _ = take_oldest(edit shelves[at], settled.entry(week, at).given)
    }
  }

  shelves
}

fn receive(edit shelves: List<Deque<Batch>>, replay: Replay, week: Int, at: Size) {
  arrived = replay.entry(week, at).received * replay.plan.doses_per_box
  above = replay.plan.nodes[at].supplier else return stock_up(edit shelves[at], week, arrived)
  for batch in take_oldest(edit shelves[above], arrived) { shelve(edit shelves[at], batch) }
}

// A site that has changed its supplier can be sent doses that are older than its own.
fn shelve(edit shelf: Deque<Batch>, batch: Batch) {
  var place = shelf.size
  shelf.push_back(batch)
  while place > 0 and shelf[place - 1].entered > batch.entered {
    shelf[place] = shelf[place - 1]
    place -= 1
  }

  shelf[place] = batch
}

fn longer(so_far: Journey?, batch: Batch, week: Int) -> Journey {
  known = so_far else Journey { weeks: 0 }
  Journey {
    weeks: max(known.weeks, week - batch.entered),
    is_unknown: known.is_unknown or batch.entered == before_the_replay,
  }
}

fn stock_up(edit shelf: Deque<Batch>, entered: Int, doses: Size) {
  if doses > 0 { shelf.push_back(Batch { entered, doses }) }
}

fn take_oldest(edit shelf: Deque<Batch>, doses: Size) -> List<Batch> {
  var taken = List<Batch>(), wanted = doses
  while wanted > 0 {
    oldest = shelf.pop_front() else panic("the ledger never hands out more than is in stock")
    share = min(wanted, oldest.doses)
    taken.push(Batch { ..oldest, doses: share })
    if share < oldest.doses {
      shelf.push_front(Batch { ..oldest, doses: oldest.doses - share })
    }

    wanted -= share
  }

  taken
}

pub fn Journey.text(self) -> Text {
  if @is_unknown { "{@weeks}+" } else { "{@weeks}" }
}
