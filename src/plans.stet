// The plan on screen, and the plan in force that it takes over from in week 1.
import ./plan { BoxSize, Name, Plan, Site, is_same_name }

// Most changes leave the plan in force alone, so the versions that undo keeps can share it.
pub type Plans { pub readonly on_screen: Plan, pub readonly in_force: Frozen<Plan> }
  // Stock is handed over in doses, so both plans have to pack them alike.
  claim @in_force.doses_per_box == @on_screen.doses_per_box

pub data NameInForce { name: Name }

pub fn Plans.new(take on_screen: Plan, take in_force: Plan) -> Plans {
  require in_force.doses_per_box == on_screen.doses_per_box

  Plans { on_screen, in_force: Frozen.of(in_force) }
}

pub fn Plans.in_force_as_it_stands(tree: Plan) -> Plans { Plans.new(tree, tree) }

pub fn Plans.differ(self) -> Bool { @on_screen != @in_force.value }

pub fn Plans.with_on_screen(self, take on_screen: Plan) -> Plans {
  require on_screen.doses_per_box == @on_screen.doses_per_box

  Plans { on_screen, in_force: @in_force }
}

pub fn Plans.with_box_size(self, doses: BoxSize) -> Plans {
  Plans.new(@on_screen.with_box_size(doses), @in_force.with_box_size(doses))
}

// Replaces a site on screen. Of its details, only a new name reaches the plan in force.
pub fn Plans.with_site(self, at: Size, site: Site) -> Plans {
  on_screen = @on_screen.with_site(at, site)
  old_name = @on_screen.nodes[at].site.name
  if site.name == old_name { return @with_on_screen(on_screen) }

  own = @find_in_force(old_name)
  if @find_in_force(site.name) is some(other) and own != other {
    fail NameInForce { name: @in_force.nodes[other].site.name }
  }

  was = own else return @with_on_screen(on_screen)
  renamed = Site { ..@in_force.nodes[was].site, name: site.name }
  Plans.new(on_screen, @in_force.with_site(was, renamed))
}

fn Plans.find_in_force(self, name: Str) -> Size? {
  @in_force.nodes.find_where(node => is_same_name(node.site.name, name))
}
