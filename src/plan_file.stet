// The plan as JSON, which people may also write by hand.
import json { Json }
import ./plan { BoxSize, Plan, PlanError, Site }
import ./plans { Plans }

// With no `in_force`, the plan is in force as it stands. A null is refused, since it could also
// mean that no site is.
data SavedPlan { doses_per_box: BoxSize, sites: List<Site>, in_force: List<Site>? = none }

SavedPlan is Json {
  is_saved = true
  null_is_none = false
}

pub data Unreadable { reason: Text }

pub fn decode(contents: [u8]) -> Plans {
  saved = json.decode_strict<SavedPlan>(contents) catch e { fail Unreadable { reason: "{e}" } }
  on_screen = Plan.of(saved.doses_per_box, saved.sites) catch e {
    fail Unreadable { reason: e.message() }
  }

  sites_in_force = saved.in_force else return Plans.in_force_as_it_stands(on_screen)
  in_force = Plan.of(saved.doses_per_box, sites_in_force) catch e {
    fail Unreadable { reason: "\"in_force\": {e.message()}" }
  }

  Plans.new(on_screen, in_force)
}

pub fn encode(both: Plans) -> Text {
  in_force = if both.differ() { ",\"in_force\":{site_list(both.in_force)}" } else { "" }
  sites = site_list(both.on_screen)
  "\{\"doses_per_box\":{both.on_screen.doses_per_box},\"sites\":{sites}{in_force}}\n"
}

// Writes a line for each site, so that the file is easy to edit and to compare.
fn site_list(tree: Plan) -> Text {
  lines = tree.sites().map(site => "\n  {json.encode(site)}").join(",")
  "[{lines}\n]"
}
