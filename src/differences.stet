// How the plan on screen differs from the plan in force, in the planner's words.
import ./form { Field }
import ./plan { Site, is_same_name }
import ./plans { Plans }
import ./replay { Replay }

// Returns a line for each site added, each removed, and each detail changed, in that order.
pub fn list(both: Plans) -> List<Text> {
  var added = List<Text>(), removed = List<Text>(), changed = List<Text>()
  for at, position in both.on_screen.positions_in(both.in_force) {
    site = both.on_screen.nodes[at].site
    match position {
      some(was) => changed.append(changed_details(both.in_force.nodes[was].site, site))
      none => added.push("{site.name}: added")
    }
  }

  replay_in_force = Replay.of(both.in_force.value)
  for was, position in both.in_force.positions_in(both.on_screen) {
    if position is not none { continue }
    doses = replay_in_force.entry(1, was).opening.with_noun("dose", "doses")
    removed.push("{both.in_force.nodes[was].site.name}: removed with {doses}")
  }

  added + removed + changed
}

fn changed_details(was: Site, now: Site) -> List<Text> {
  var details = List<Text>()
  if now.name != was.name { details.push("name {was.name} → {now.name}") }
  if now.kind != was.kind { details.push("kind {was.kind.name} → {now.kind.name}") }
  if not has_same_supplier(was, now) {
    details.push("supplier {was.supplier else "outside"} → {now.supplier else "outside"}")
  }

  for field in Field.all {
    (before, after) = (form.value_of(was, field), form.value_of(now, field))
    if after != before {
      details.push("{field.title.lower_ascii()} {before} → {after}")
    }
  }

  details.map(detail => "{now.name}: {detail}")
}

fn has_same_supplier(was: Site, now: Site) -> Bool {
  (some(before), some(after)) =
    (was.supplier, now.supplier) else return was.supplier == now.supplier
  is_same_name(before, after)
}
