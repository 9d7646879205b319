// Plays a plan's deliveries week by week, and keeps a ledger for every site.
import ./plan { Node, Plan, Site, is_same_site, is_shift_of, weeks_in_year }

// A settled year starts with the stock that three years of deliveries leave behind, so that the
// results depend little on a made-up first stock. Those earlier years are weeks -155 to 0.
pub const first_played_week = 1 - 3 * weeks_in_year

// One site's week.
pub data Entry {
  opening: Size,       // doses
  ordered: Size,       // boxes
  received: Size,      // boxes
  sent: Size = 0,      // boxes that went to the sites below
  unfilled: Size = 0,  // boxes that they ordered and didn't get
  given: Size,         // doses that went to patients
  unmet: Size,         // doses that patients needed and didn't get
  closing: Size,       // doses
}

// The ledger covers at least the year, and goes on to `last_week`. A settled replay has the earlier
// years too, and a changeover starts in week 1.
pub type Replay {
  pub readonly plan: Plan,
  pub readonly start_week: Int,
  pub readonly last_week: Int,
  pub readonly ledger: List<List<Entry>>,
}
  claim @start_week == first_played_week or @start_week == 1
  claim @last_week >= weeks_in_year and @ledger.size == @last_week + 1 - @start_week
  claim every entries in @ledger { entries.size == @plan.nodes.size }
  claim every played, entries in @ledger { is_sound(@plan, @start_week + played, entries) }
  claim every played, entries in @ledger { follows_orders(@plan, @start_week + played, entries) }
  // Nothing appears or disappears between one week and the next.
  claim every played in 1..@ledger.size { carries_over(@ledger[played - 1], @ledger[played]) }
  claim if @start_week == first_played_week { starts_full(@plan, @ledger[0]) }
  // In a changeover, a site that had patients can be left with the box that it opened for them.
  claim if @start_week == first_played_week {
    every entries in @ledger { strands_no_doses(@plan, entries) }
  }

// The plan has run for three years before week 1, so there is no changeover. This repeats
// `first_played_week` on purpose: if it used that constant, a wrong one would still be proved.
pub spec fn is_settled(replay: Replay) -> Bool { replay.start_week == 1 - 3 * weeks_in_year }

spec fn starts_full(tree: Plan, entries: [Entry]) -> Bool {
  entries.size == tree.nodes.size
    and every at in 0..entries.size { is_first_stock(entries[at].opening, tree, at) }
}

// A site starts with what a delivery would bring it if it were empty.
spec fn is_first_stock(doses: Int, tree: Plan, at: Int) -> Bool {
  require 0 <= at < tree.nodes.size

  doses % tree.doses_per_box == 0 and 0 <= doses - full_stock(tree.nodes, at) < tree.doses_per_box
}

// A site with no patients never holds an opened box, which it could neither use nor send.
spec fn strands_no_doses(tree: Plan, entries: [Entry]) -> Bool {
  entries.size == tree.nodes.size and every at in 0..entries.size {
    if tree.nodes[at].site.demand == 0 { entries[at].closing % tree.doses_per_box == 0 }
  }
}

spec fn carries_over(last_week: [Entry], entries: [Entry]) -> Bool {
  last_week.size == entries.size
    and every at in 0..entries.size { entries[at].opening == last_week[at].closing }
}

spec fn is_sound(tree: Plan, week: Int, entries: [Entry]) -> Bool {
  entries.size == tree.nodes.size and every at in 0..entries.size {
    adds_up(entries[at], tree.doses_per_box)
      and serves_patients(entries[at], tree.nodes[at].site)
      and keeps_rhythm(entries[at], tree.nodes[at].site, week)
      and entries[at].sent == received_from(at, tree.nodes, entries)
      and entries[at].unfilled == missed_from(at, tree.nodes, entries)
  }
}

// Stock equals what came in minus what went out.
spec fn adds_up(entry: Entry, doses_per_box: Int) -> Bool {
  entry.closing
    == entry.opening + entry.received * doses_per_box - entry.sent * doses_per_box - entry.given
}

// Only giving doses to patients opens a box.
proof fn keeps_whole_boxes(entry: Entry, box: Int) {
  require box > 0, adds_up(entry, box)
  claim if entry.given == 0 and entry.opening % box == 0 { entry.closing % box == 0 }
}

// Every dose of demand is given or counted as missing, and nobody is turned away from a
// refrigerator that still has stock, or in a week when it sends boxes on.
spec fn serves_patients(entry: Entry, site: Site) -> Bool {
  entry.given + entry.unmet == site.demand
    and (entry.unmet == 0 or (entry.closing == 0 and entry.sent == 0))
}

spec fn is_delivery_week(week: Int, site: Site) -> Bool {
  (week - site.first_week) % site.interval == 0
}

// A site gets no more than it ordered, and orders only in its delivery weeks.
spec fn keeps_rhythm(entry: Entry, site: Site, week: Int) -> Bool {
  entry.received <= entry.ordered and (entry.ordered == 0 or is_delivery_week(week, site))
}

spec fn follows_orders(tree: Plan, week: Int, entries: [Entry]) -> Bool {
  entries.size == tree.nodes.size and every at in 0..entries.size {
    orders_enough(entries[at], tree, at, week)
      and holds_nothing_back(entries[at], tree.nodes[at], tree.doses_per_box)
  }
}

// In a delivery week, a site orders the fewest boxes that would fill it up.
spec fn orders_enough(entry: Entry, tree: Plan, at: Int, week: Int) -> Bool {
  require 0 <= at < tree.nodes.size

  lacking = full_stock(tree.nodes, at) - entry.opening
  if is_delivery_week(week, tree.nodes[at].site) {
    entry.ordered * tree.doses_per_box >= lacking
      and (entry.ordered == 0 or (entry.ordered - 1) * tree.doses_per_box < lacking)
  }
}

// A store refuses a box only if it has no whole one left, and a supplier outside never does.
spec fn holds_nothing_back(entry: Entry, node: Node, doses_per_box: Int) -> Bool {
  (entry.unfilled == 0 or entry.closing < doses_per_box)
    and (node.supplier is not none or entry.received == entry.ordered)
}

// A site's reserve, and the doses that it and the sites below it give from one delivery to the
// next.
spec fn full_stock(nodes: [Node], at: Int) -> Int {
  require 0 <= at < nodes.size

  nodes[at].site.reserve + nodes[at].site.interval * branch_demand(nodes, at)
}

spec fn branch_demand(nodes: [Node], at: Int) -> Int {
  require 0 <= at < nodes.size

  nodes[at].site.demand + demand_below(nodes, at, at + 1)
}

// The weekly demand of the branches that `store` supplies, of those that start at `from` or later.
spec fn demand_below(nodes: [Node], store: Int, from: Int) -> Int {
  require 0 <= from
  decreases nodes.size - from

  if from >= nodes.size { return 0 }
  later = demand_below(nodes, store, from + 1)
  if nodes[from].supplier is some(above) and above == store {
    nodes[from].site.demand + demand_below(nodes, from, from + 1) + later
  } else {
    later
  }
}

// The boxes that arrived at the sites that `store` supplies.
spec fn received_from(store: Int, nodes: [Node], entries: [Entry]) -> Int {
  require entries.size <= nodes.size

  range_list(0, entries.size).sum(at => if nodes[at].supplier is some(above) and above == store {
    entries[at].received
  } else {
    0
  })
}

// The boxes that those sites ordered and didn't get.
spec fn missed_from(store: Int, nodes: [Node], entries: [Entry]) -> Int {
  require entries.size <= nodes.size

  range_list(0, entries.size).sum(at => if nodes[at].supplier is some(above) and above == store {
    entries[at].ordered - entries[at].received
  } else {
    0
  })
}

// Plays a plan whose rhythm has settled.
pub fn Replay.of(take tree: Plan, last_week: Int = weeks_in_year) -> Replay {
  require last_week >= weeks_in_year
  claim identical(result.plan, tree) and result.last_week == last_week and is_settled(result)

  stock = first_stock(tree, top_up_targets(tree))
  Replay.play(tree, stock, first_played_week, last_week)
}

// Plays a plan that takes over in week 1, when each site has the doses in `stock`.
pub fn Replay.of_changeover(take tree: Plan, stock: [Size], last_week: Int) -> Replay {
  require stock.size == tree.nodes.size, last_week >= weeks_in_year
  claim identical(result.plan, tree) and result.last_week == last_week
  claim every at in 0..stock.size { result.entry(1, at).opening == stock[at] }

  Replay.play(tree, stock, 1, last_week)
}

// These are the doses with which the same site opens week 1 of that replay, or none if it's new.
pub spec fn is_left_to(node: Node, doses: Int, replay_in_force: Replay) -> Bool {
  nodes = replay_in_force.plan.nodes
  (any was in 0..nodes.size {
    is_same_site(node, nodes[was]) and doses == replay_in_force.entry(1, was).opening
  }) or (doses == 0 and every other in nodes { not is_same_site(node, other) })
}

// Returns the doses with which each site of the next plan opens, if it takes over in week 1.
pub fn Replay.stock_left_for(self, next: Plan) -> List<Size> {
  claim result.size == next.nodes.size
  claim every at in 0..result.size { is_left_to(next.nodes[at], result[at], self) }

  next.positions_in(@plan)
    .map(position => if position is some(was) { @entry(1, was).opening } else { 0 })
}

// So each suggestion in a row is checked from the same stock.
pub proof fn shifts_leave_stock_alone(replay_in_force: Replay, before: Plan, after: Plan) {
  require is_shift_of(before, after)
  claim replay_in_force.stock_left_for(after) == replay_in_force.stock_left_for(before)

  prove every at in 0..before.nodes.size {
    after.positions_in(replay_in_force.plan)[at] == before.positions_in(replay_in_force.plan)[at]
  }
}

fn Replay.play(take tree: Plan, opening: [Size], start_week: Int, last_week: Int) -> Replay {
  proved require opening.size == tree.nodes.size and last_week >= weeks_in_year
  proved require start_week == 1
    or (start_week == first_played_week
      and every at in 0..opening.size { is_first_stock(opening[at], tree, at) })
  claim identical(result.plan, tree)
  claim result.start_week == start_week and result.last_week == last_week
  claim every at in 0..opening.size { result.ledger[0][at].opening == opening[at] }

  targets = top_up_targets(tree)
  var ledger = List<List<Entry>>(), stock = copy opening
  for played in 0..last_week + 1 - start_week {
    invariant if played > 0 {
      every at in 0..stock.size { stock[at] == ledger[played - 1][at].closing }
    }

    invariant if played == 0 { stock == opening }
    invariant if played > 0 {
      every at in 0..opening.size { ledger[0][at].opening == opening[at] }
    }

    invariant if start_week == first_played_week {
      every entries in ledger { strands_no_doses(tree, entries) }
    }

    entries = play_week(tree, targets, start_week + played, stock)
    prove if start_week == first_played_week { strands_no_doses(tree, entries) } by {
      prove every at in 0..entries.size {
        if tree.nodes[at].site.demand == 0 { entries[at].closing % tree.doses_per_box == 0 }
      } by {
        keeps_whole_boxes(entries[at], tree.doses_per_box)
      }
    }

    stock = entries.map(entry => entry.closing)
    ledger.push(entries)
  }

  Replay { plan: tree, start_week, last_week, ledger }
}

pub fn Replay.entry(self, week: Int, at: Size) -> Entry {
  require @start_week <= week <= @last_week, at < @plan.nodes.size

  // Other modules' claims read the ledger through this, so tie it to the right week and site.
  claim keeps_rhythm(result, @plan.nodes[at].site, week)
  claim serves_patients(result, @plan.nodes[at].site)

  @ledger[week - @start_week][at]
}

// Returns the weekly demand of each site together with all the sites below it.
pub fn branch_demands(tree: Plan) -> List<Size> {
  claim result.size == tree.nodes.size
  claim every at in 0..result.size { result[at] == branch_demand(tree.nodes, at) }

  var demands: List<Size> = tree.nodes.map(node => node.site.demand)
  for at, node in reverse tree.nodes {
    invariant every i in 0..demands.size {
      demands[i] == tree.nodes[i].site.demand + demand_below(tree.nodes, i, max(at, i + 1))
    }

    if node.supplier is some(above) { demands[above] += demands[at] }
  }

  demands
}

// Returns the doses that a delivery brings each site up to.
fn top_up_targets(tree: Plan) -> List<Size> {
  claim result.size == tree.nodes.size
  claim every at in 0..result.size { result[at] == full_stock(tree.nodes, at) }

  demands = branch_demands(tree)
  List.filled_by(tree.nodes.size, at => {
    site = tree.nodes[at].site
    site.reserve + site.interval * demands[at]
  })
}

fn first_stock(tree: Plan, targets: [Size]) -> List<Size> {
  proved require targets.size == tree.nodes.size
  proved require every at in 0..targets.size { targets[at] == full_stock(tree.nodes, at) }
  claim result.size == targets.size
  claim every at in 0..result.size { is_first_stock(result[at], tree, at) }

  targets.map(doses => doses.round_up(tree.doses_per_box))
}

fn is_due(site: Site, week: Int) -> Bool { (week - site.first_week) % site.interval == 0 }

// Suppliers come before the sites that they supply, so a box can go all the way down in one week.
fn play_week(tree: Plan, targets: [Size], week: Int, stock: [Size]) -> List<Entry> {
  require stock.size == tree.nodes.size
  proved require targets.size == tree.nodes.size
  proved require every at in 0..targets.size { targets[at] == full_stock(tree.nodes, at) }
  claim is_sound(tree, week, result)
  claim follows_orders(tree, week, result)
  claim every at in 0..stock.size { result[at].opening == stock[at] }

  box = tree.doses_per_box
  var entries = List<Entry>()
  entries.reserve(stock.size)
  for at, node in tree.nodes {
    invariant entries.size == at
    invariant every i in 0..at { entries[i].opening == stock[i] }
    invariant every i in 0..at { adds_up(entries[i], box) }
    invariant every i in 0..at { serves_patients(entries[i], tree.nodes[i].site) }
    invariant every i in 0..at { keeps_rhythm(entries[i], tree.nodes[i].site, week) }
    invariant every i in 0..at { entries[i].sent == received_from(i, tree.nodes, entries) }
    invariant every i in 0..at { entries[i].unfilled == missed_from(i, tree.nodes, entries) }
    invariant every i in 0..at { orders_enough(entries[i], tree, i, week) }
    invariant every i in 0..at { holds_nothing_back(entries[i], tree.nodes[i], box) }

    opening = stock[at]
    is_wanted = opening < targets[at] and is_due(node.site, week)
    ordered = if is_wanted { (targets[at] - opening).ceil_div(box) } else { 0 }
    received = if node.supplier is some(above) {
      entries[above].ship(ordered, box)
    } else {
      ordered
    }

    on_hand = opening + received * box
    given = min(node.site.demand, on_hand)
    unmet = node.site.demand - given
    entries.push(Entry { opening, ordered, received, given, unmet, closing: on_hand - given })
  }

  entries
}

// Sends as much of an order as the store has whole boxes for, and returns how many that is.
fn Entry.ship(edit self, ordered: Size, doses_per_box: plan.BoxSize) -> Size {
  boxes = min(ordered, @closing / doses_per_box)
  @sent += boxes
  @unfilled += ordered - boxes
  @closing -= boxes * doses_per_box
  boxes
}
