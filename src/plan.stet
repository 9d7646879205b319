// A plan is a tree of stores and clinics. `Plan.of` is the only way to make one, so a file and a
// key press are held to the same rules.
import json { Json }
import unicode

pub const weeks_in_year = 52

// This is far above any country's needs, and keeps a year's totals inside an Int.
pub const max_amount = 999_999_999

pub type Amount = Int where 0 <= it <= max_amount
pub type BoxSize = Int where 1 <= it <= max_amount
pub type Weeks = Int where 1 <= it <= weeks_in_year
pub type Name = Text where is_name(it), "must be one line of text, with no spaces around it"
pub type Kind = store | clinic

pub data Site {
  name: Name,
  kind: Kind,
  supplier: Text? = none,  // With none, the site is supplied from outside the tree.
  demand: Amount,          // doses given to patients each week
  interval: Weeks,         // weeks between deliveries
  first_week: Weeks = 1,   // the week of the year's first delivery
  reserve: Amount,         // doses
  space: Amount,           // boxes that fit in the refrigerator
} where first_week <= interval, "the first week can't be later than the interval"

pub Site is Json

// A site and its place in the tree. `supplier` is a position in the plan, and the top is level 0.
pub data Node { site: Site, supplier: Size?, level: Size }

// The nodes are in tree order: each store is followed by its branch, with siblings sorted by name.
pub type Plan { pub readonly doses_per_box: BoxSize, pub readonly nodes: List<Node> }
  // A site's supplier is the store that it names. That store comes earlier, so there are no loops.
  claim every at in 0..@nodes.size { is_linked(@nodes, at) }
  claim every node in @nodes { is_on_its_level(@nodes, node) }

spec fn is_linked(nodes: [Node], at: Int) -> Bool {
  require 0 <= at < nodes.size

  match nodes[at].supplier {
    some(above) => above < at and is_supplier_of(nodes[above].site, nodes[at].site)
    none => nodes[at].site.supplier is none
  }
}

spec fn is_on_its_level(nodes: [Node], node: Node) -> Bool {
  match node.supplier {
    some(above) => above < nodes.size and node.level == nodes[above].level + 1
    none => node.level == 0
  }
}

spec fn is_supplier_of(store: Site, site: Site) -> Bool {
  store.kind is :store and site.supplier == store.name
}

pub type PlanError =
  | name_taken(Text)
  | no_such_supplier(Text)
  | supplier_is_clinic(Text)
  | supplied_by_loop(Text)

pub fn PlanError.message(self) -> Text {
  match self {
    :name_taken(name) => "there is already a site called {name}"
    :no_such_supplier(name) => "there is no supplier called {name}"
    :supplier_is_clinic(name) => "{name} supplies other sites, so it has to be a store"
    :supplied_by_loop(name) => "the suppliers of {name} go round in a loop"
  }
}

fn is_name(text: Str) -> Bool {
  not text.is_empty()
    and unicode.trim(text) == text
    and text.chars.all(char => char is not '\n' | '\t' and not char.is_unsafe_to_print())
}

pub fn is_same_name(first: Str, second: Str) -> Bool {
  unicode.name_key(first) == unicode.name_key(second)
}

pub fn Plan.empty() -> Plan { Plan { doses_per_box: 100, nodes: [] } }

pub fn Plan.of(doses_per_box: BoxSize, sites: [Site]) -> Plan {
  // No site is lost, altered or made up.
  claim if succeeds {
    every site in sites {
      any node in result.nodes { node.site == site }
    }
  }

  claim if succeeds {
    every node in result.nodes { sites.has(node.site) }
  }

  check_names(sites)

  // The sites still to be placed are on a stack, so they go onto it in reverse order.
  backwards = sites.sorted_by(site => unicode.name_key(site.name)).reversed()
  var nodes = List<Node>(), waiting = List<Node>()
  for site in backwards {
    if site.supplier is none { waiting.push(Node { site, supplier: none, level: 0 }) }
  }

  while waiting.pop() is some(next) {
    // The placed sites are linked, and each waiting one will be as soon as it's placed.
    invariant every at in 0..nodes.size { is_linked(nodes, at) }
    invariant every node in waiting { can_follow(nodes, node) }
    invariant every node in nodes { is_on_its_level(nodes, node) and sites.has(node.site) }
    invariant every node in waiting { is_on_its_level(nodes, node) and sites.has(node.site) }

    nodes.push(next)
    for site in backwards {
      if site.supplier != next.site.name { continue }
      if next.site.kind is :clinic { fail PlanError.supplier_is_clinic(next.site.name) }
      waiting.push(Node { site, supplier: nodes.size - 1, level: next.level + 1 })
    }
  }

  placed = Set.of(nodes.map(node => node.site.name))
  if sites.first_where(site => not placed.has(site.name)) is some(stranded) {
    fail PlanError.supplied_by_loop(stranded.name)
  }

  Plan { doses_per_box, nodes }
}

spec fn can_follow(nodes: [Node], node: Node) -> Bool {
  match node.supplier {
    some(above) => above < nodes.size and is_supplier_of(nodes[above].site, node.site)
    none => node.site.supplier is none
  }
}

fn check_names(sites: [Site]) {
  claim if succeeds {
    every i in 0..sites.size {
      every j in 0..i { sites[i].name != sites[j].name }
    }
  }

  var keys = Set<Text>(), names = Set<Text>()
  for site in sites {
    if not keys.add(unicode.name_key(site.name)) { fail PlanError.name_taken(site.name) }
    names.add(site.name)
  }

  for site in sites {
    if site.supplier is some(name) and not names.has(name) { fail PlanError.no_such_supplier(name) }
  }
}

pub fn Plan.sites(self) -> List<Site> { @nodes.map(node => node.site) }

pub fn Plan.find(self, name: Str) -> Size? { @nodes.find_where(node => node.site.name == name) }

pub spec fn is_same_site(first: Node, second: Node) -> Bool {
  unicode.name_key(first.site.name) == unicode.name_key(second.site.name)
}

// Returns where each site is in another plan, or none if that has no site of its name.
pub fn Plan.positions_in(self, other: Plan) -> List<Size?> {
  claim result.size == @nodes.size
  claim every at in 0..result.size {
    match result[at] {
      some(was) => was < other.nodes.size and is_same_site(@nodes[at], other.nodes[was])
      none => every node in other.nodes { not is_same_site(@nodes[at], node) }
    }
  }

  // A plan has no name twice, but that's only tested. This pins the answer down without it.
  claim every at in 0..result.size {
    if result[at] is some(was) {
      every later in was + 1..other.nodes.size { not is_same_site(@nodes[at], other.nodes[later]) }
    }
  }

  var positions = Map<Text, Size>()
  for at, node in other.nodes { positions[unicode.name_key(node.site.name)] = at }
  @nodes.map(node => positions.get(unicode.name_key(node.site.name)))
}

// If the site has a new name, the sites that it supplies follow it.
pub fn Plan.with_site(self, at: Size, site: Site) -> Plan {
  var sites = @sites()
  for below, node in @nodes {
    if node.supplier == at { sites[below].supplier = site.name }
  }

  sites[at] = site
  Plan.of(@doses_per_box, sites)
}

pub fn Plan.with_box_size(self, doses_per_box: BoxSize) -> Plan { Plan { ..self, doses_per_box } }

// Returns the position after the last site in the branch that starts at `top`.
pub fn Plan.branch_end(self, top: Size) -> Size {
  var end = top + 1
  while end < @nodes.size and @nodes[end].level > @nodes[top].level { end += 1 }
  end
}

// The plans differ in nothing but the weeks of their sites' first deliveries.
pub spec fn is_shift_of(before: Plan, after: Plan) -> Bool {
  after.doses_per_box == before.doses_per_box
    and after.nodes.size == before.nodes.size
    and every at in 0..before.nodes.size { differs_only_in_week(before.nodes[at], after.nodes[at]) }
}

spec fn differs_only_in_week(was: Node, now: Node) -> Bool {
  now.supplier == was.supplier
    and now.level == was.level
    and Site { ..now.site, first_week: 1 } == Site { ..was.site, first_week: 1 }
}

// Shifts the deliveries of the sites from `first` up to `end`.
pub fn Plan.with_shift(self, first: Size, end: Size, weeks: Int) -> Plan {
  claim is_shift_of(self, result)

  var nodes = copy @nodes
  for at in first..end { nodes[at].site = nodes[at].site.shifted(weeks) }
  Plan { doses_per_box: @doses_per_box, nodes }
}

// Each site that is chosen gets the delivery weeks that it has in `shifted`.
pub fn Plan.with_weeks_of(self, shifted: Plan, is_chosen: [Bool]) -> Plan {
  proved require is_shift_of(self, shifted) and is_chosen.size == @nodes.size
  claim is_shift_of(self, result)
  claim every at in 0..@nodes.size {
    result.nodes[at] == if is_chosen[at] { shifted.nodes[at] } else { @nodes[at] }
  }

  nodes =
    List.filled_by(@nodes.size, at => if is_chosen[at] { shifted.nodes[at] } else { @nodes[at] })
  Plan { doses_per_box: @doses_per_box, nodes }
}

// Returns the site with its deliveries this many weeks later, in the same rhythm.
pub fn Site.shifted(self, weeks: Int) -> Site {
  Site { ..self, first_week: (@first_week - 1 + weeks).floor_mod(@interval) + 1 }
}

// The first delivery stays where it was, unless the new interval is too short for that.
pub fn Site.with_interval(self, interval: Weeks) -> Site {
  Site { ..self, interval, first_week: (@first_week - 1) % interval + 1 }
}
