// What the last change did to each site's peak, for the +/- column and the message of peaks.
import ./plan { Plan }
import ./years { Year, Years }

// Only the peaks that changed are kept, each by its year and its site's position on screen.
pub type PeakChanges { boxes_added: Map<(Year, Size), Int> }

pub fn PeakChanges.empty() -> PeakChanges { PeakChanges { boxes_added: Map() } }

// `before` and `after` are one change apart, or one undo.
pub fn PeakChanges.between(before: Years, after: Years) -> PeakChanges {
  var boxes_added = Map<(Year, Size), Int>()
  for at, position in earlier_positions(before.plans.on_screen, after.plans.on_screen) {
    was = position else continue
    for year in Year.all {
      boxes = after.outlook(year).standings[at].peak - before.outlook(year).standings[was].peak
      if boxes != 0 { boxes_added[(year, at)] = boxes }
    }
  }

  PeakChanges { boxes_added }
}

// Returns where each site was before the change, or none for a site that it added. A change adds,
// removes or renames one site at most, so if one name has come and another has gone, that's a
// rename.
fn earlier_positions(before: Plan, after: Plan) -> List<Size?> {
  var positions = after.positions_in(before)
  if positions.find(none) is some(newly_named) {
    positions[newly_named] = before.positions_in(after).find(none)
  }

  positions
}

// Returns how many boxes the change added to a site's peak.
pub fn PeakChanges.added_to(self, year: Year, at: Size) -> Int {
  @boxes_added.get((year, at)) else 0
}

// Says what the change did to the stores, which may be off the screen.
pub fn PeakChanges.message(self, what_happened: Str, after: Years, year: Year) -> Text {
  var stores = List<Text>()
  for at, node in after.plans.on_screen.nodes {
    if node.site.kind is :clinic or @added_to(year, at) == 0 { continue }
    peak = after.outlook(year).standings[at].peak
    stores.push("{node.site.name} {peak - @added_to(year, at)}→{peak}")
  }

  if stores.is_empty() { what_happened } else { "{what_happened} Peaks: {stores.join(", ")}" }
}
