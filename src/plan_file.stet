// The plan as JSON, which people may also write by hand.
import json { Json }
import ./plan { BoxSize, Plan, PlanError, Site }

data SavedPlan { doses_per_box: BoxSize, sites: List<Site> }
SavedPlan is Json { is_saved = true }

pub data Unreadable { reason: Text }

pub fn decode(contents: [u8]) -> Plan {
  saved = json.decode_strict<SavedPlan>(contents) catch e { fail Unreadable { reason: "{e}" } }
  Plan.of(saved.doses_per_box, saved.sites) catch e { fail Unreadable { reason: e.message() } }
}

// Writes a line for each site, so that the file is easy to edit and to compare.
pub fn encode(tree: Plan) -> Text {
  lines = tree.sites().map(site => "\n  {json.encode(site)}").join(",")
  "\{\"doses_per_box\":{tree.doses_per_box},\"sites\":[{lines}\n]}\n"
}
