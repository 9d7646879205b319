// The shifts that a search found, and what the ones that are ticked would do.
import ./replay { Replay }
import ./safety { causes_no_shortage }
import ./search { Search, Shift }

// `ticks` has an item for each site, which matters only if the search shifted it. `year` is the
// settled year with the ticked shifts alone.
pub type Suggestion {
  pub readonly search: Search,
  pub readonly ticks: List<Bool>,
  pub readonly year: Frozen<Replay>,
  pub readonly causes_shortage: Bool,
}
  claim @ticks.size == @search.before.plan.nodes.size

// Every shift starts ticked, and the search has already checked them together.
pub fn Suggestion.new(take search: Search) -> Suggestion {
  require search.lowers_peak()

  ticks = List.filled(search.before.plan.nodes.size, true)
  Suggestion { year: search.best, search, ticks, causes_shortage: false }
}

// Unticks the shift of the site at `at`, or ticks it again.
pub fn Suggestion.toggle(edit self, at: Size) {
  require at < @ticks.size

  @ticks[at] = not @ticks[at]
  @year = Frozen.of(Replay.of(@search.before.plan.with_weeks_of(@search.best.plan, @ticks)))

  // A shift may be safe only along with another, so the search's check doesn't cover a part.
  @causes_shortage = not causes_no_shortage(@search.before.value, @year.value, @search.stock.value)
}

pub fn Suggestion.ticked_shifts(self) -> List<Shift> {
  @search.shifts().filter(shift => @ticks[shift.at])
}
