// The shifts that a search found, and what the ones that are ticked would do.
import ./plan { is_shift_of }
import ./replay { Replay }
import ./safety { causes_no_shortage, has_no_new_shortage }
import ./search { Search, Shift }

// `ticks` has an item for each site, which matters only if the search shifted it. `replay` is the
// settled year with the ticked shifts alone.
pub type Suggestion {
  pub readonly search: Search,
  pub readonly ticks: List<Bool>,
  pub readonly replay: Frozen<Replay>,
  pub readonly causes_shortage: Bool,
}
  claim @ticks.size == @search.before.plan.nodes.size
  // Only delivery weeks change. A ticked site gets the suggested ones, and any other keeps its own.
  claim is_shift_of(@search.before.plan, @replay.plan)
  claim every at in 0..@ticks.size {
    @replay.plan.nodes[at]
      == if @ticks[at] { @search.best.plan.nodes[at] } else { @search.before.plan.nodes[at] }
  }
  claim @replay.value == Replay.of(@replay.plan)
  // A shortage is reported if there is one, and never for crowding.
  claim @causes_shortage
    == not has_no_new_shortage(@search.before.value, @replay.value, @search.stock.value)

// Every shift starts ticked, and the search has already checked them together.
pub fn Suggestion.new(take search: Search) -> Suggestion {
  require search.lowers_peak()
  claim identical(result.search, search) and every is_ticked in result.ticks { is_ticked }

  ticks = List.filled(search.before.plan.nodes.size, true)
  Suggestion { replay: search.best, search, ticks, causes_shortage: false }
}

// Unticks the shift of the site at `at`, or ticks it again.
pub fn Suggestion.toggle(edit self, at: Size) {
  require at < @ticks.size
  claim identical(@search, old @search)
  claim every site in 0..@ticks.size { (@ticks[site] != (old @ticks)[site]) == (site == at) }

  @ticks[at] = not @ticks[at]
  @replay = Frozen.of(Replay.of(@search.before.plan.with_weeks_of(@search.best.plan, @ticks)))

  // A shift may be safe only along with another, so the search's check doesn't cover a part.
  @causes_shortage =
    not causes_no_shortage(@search.before.value, @replay.value, @search.stock.value)
}

pub fn Suggestion.ticked_shifts(self) -> List<Shift> {
  @search.shifts().filter(shift => @ticks[shift.at])
}
