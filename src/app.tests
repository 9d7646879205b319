// Makes each change both by its keys and in a plain list of sites.
import ./helpers { plan_of }
import ./samples { Sketch, sketched }
import ./screen { Screen, down, end, left, open, right, up }

type Step = choose_next | lengthen | shorten | earlier | later | move(u8) | remove | undo

fn rescheduled(site: Site, interval: Int, shift: Int) -> Site {
  weeks = interval.clamp(1, 52)
  Site { ..site, interval: weeks, first_week: (site.first_week - 1 + shift + weeks) % weeks + 1 }
}

fn is_in_branch(site: Site, top: Site, sites: [Site]) -> Bool {
  site == top or sites.any(above => site.supplier == above.name and is_in_branch(above, top, sites))
}

// Presses the step's keys, and returns the sites that should result, in any order.
fn Screen.take_step(edit self, step: Step, edit past: List<List<Site>>) -> List<Site> {
  before = @state.plan().sites()
  at = @state.selected
  site = before[at]
  var after = copy before
  match step {
    :choose_next => @press(if at + 1 < before.size { down } else { up.repeat(at) })
    :lengthen => {
      @press("+")
      after[at] = rescheduled(site, site.interval + 1, 0)
    }
    :shorten => {
      @press("-")
      after[at] = rescheduled(site, site.interval - 1, 0)
    }
    :earlier => {
      @press(left)
      after[at] = rescheduled(site, site.interval, -1)
    }
    :later => {
      @press(right)
      after[at] = rescheduled(site, site.interval, 1)
    }
    :move(choice) => {
      stores =
        before.filter(other => other.kind is :store and not is_in_branch(other, site, before))
      row = Int(choice) % (stores.size + 1)
      @press("m{end}{up.repeat(stores.size - row)}\r")
      after[at].supplier = stores.get(row)?.name
    }
    :remove => {
      @press("x")
      if before.all(other => other.supplier != site.name) { _ = after.remove(at) }
    }
    :undo => {
      @press("u")
      return past.pop() else before
    }
  }

  if after != before { past.push(before) }
  after
}

test "a key changes just what it should, and the year on the screen is the new plan's" (
  box: u8,
  sketches: List<Sketch>,
  steps: List<Step>,
) {
  tree = sketched(box, sketches)
  var shown = open(tree), past = List<List<Site>>()
  for step in steps.first_items(20) {
    if not shown.state.has_sites() { break }
    sites = shown.take_step(step, edit past)
    expected = plan_of(tree.doses_per_box, sites)
    expect shown.state.plan() == expected and shown.state.plans().in_force.value == tree
    expect shown.state.years.value == Years.of(Plans.new(expected, tree))
    expect shown.shows("unsaved") == (expected != tree)
  }
}
