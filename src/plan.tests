import ./helpers { clinic, store }
import ./samples { Sketch, sketched, two_districts }

test "sites are put in tree order, whatever order they came in" {
  nodes = two_districts().nodes
  expect nodes.map(node => node.site.name)
    == ["Central", "East", "Gahini", "Kabare", "West", "Murunda"]
  expect nodes.map(node => node.level) == [0, 1, 2, 2, 1, 2]
  expect nodes.map(node => node.supplier) == [none, 0, 1, 1, 0, 4]
}

test "sites that don't form a tree are refused" {
  expect Plan.of(10, [store("Huye"), store("HUYE")]) fails :name_taken("HUYE")
  expect Plan.of(10, [clinic("A", "B")]) fails :no_such_supplier("B")
  expect Plan.of(10, [clinic("A", none), clinic("B", "A")]) fails :supplier_is_clinic("A")
  expect Plan.of(10, [store("A", "A")]) fails :supplied_by_loop("A")
  expect Plan.of(10, [store("A"), store("B", "C"), store("C", "B")]) fails :supplied_by_loop("B")
}

test "a name is one line of text" {
  expect is_name("Hôpital de Nyanza")
  expect not is_name(each("", " Huye", "Huye ", "a\nb", "a\tb", "a\rb", "a\x1b[2J"))
}

test "any links between stores are refused or keep every site" (links: [u8?; 5]) {
  var sites = List<Site>()
  for at, link in links { sites.push(store("s{at}", link.map(n => "s{n % 5}"))) }
  made = Plan.of(10, sites) catch :supplied_by_loop(name) {
    // Five steps up from that site still haven't reached the top.
    var at = sites.find_where(site => site.name == name) else panic("it's one of the sites")
    for _ in 0..5 {
      at = (links[at] else panic("{name} has a way to the top")) % 5
    }

    return
  }

  expect made.sites().sorted_by(site => site.name) == sites
}

fn is_in_branch(tree: Plan, at: Size, top: Size) -> Bool {
  at == top or (tree.nodes[at].supplier is some(above) and is_in_branch(tree, above, top))
}

test "each site is followed by exactly its branch" (box: u8, sketches: List<Sketch>) {
  tree = sketched(box, sketches)
  expect tree.nodes.size == min(sketches.size, 8)
  expect Plan.of(tree.doses_per_box, tree.sites().reversed()) == tree
  for top in 0..tree.nodes.size {
    for at in 0..tree.nodes.size {
      expect (top <= at < tree.branch_end(top)) == is_in_branch(tree, at, top)
    }
  }
}

test "a store that is renamed keeps its clinics" {
  renamed = two_districts().with_site(1, store("Zone", "Central"))
  expect renamed.nodes.map(node => node.site.name)
    == ["Central", "West", "Murunda", "Zone", "Gahini", "Kabare"]
}

test "a store can't be moved into its own branch" {
  expect two_districts().with_site(0, store("Central", "East")) fails :supplied_by_loop(_)
  expect List.filled_by(6, at => two_districts().branch_end(at)) == [6, 4, 3, 4, 6, 6]
}

test "a shift goes round within the interval" {
  site = clinic("Gahini", none, first_week: 4)
  expect site.shifted(1).first_week == 1 and site.shifted(-4) == site
  expect site.with_interval(6).first_week == 4 and site.with_interval(3).first_week == 1
}
