// The state of the interface, and what the planner can do to it. Nothing here uses a port.
import ./outlook { Outlook }
import ./plan { Plan }

// Every mode but `tree` is a dialog about the selected site or the whole plan.
pub type Mode = tree | ledger(row: Size)

// The outlook is frozen because the whole state is copied at each key press.
pub data App { outlook: Frozen<Outlook>, selected: Size = 0, mode: Mode = :tree }

pub fn App.new(take opened: Plan) -> App { App { outlook: Frozen.of(Outlook.of(opened)) } }

pub fn App.plan(self) -> read Plan { @outlook.year.plan }

pub fn App.has_sites(self) -> Bool { not @plan().nodes.is_empty() }

// Moves down to the next site that is ever short or overfull, starting again from the top.
pub fn App.select_next_trouble(edit self) {
  count = @outlook.standings.size
  for step in 1..=count {
    at = (@selected + step) % count
    if @outlook.standings[at].is_short() or @outlook.standings[at].is_overfull() {
      @selected = at
      return
    }
  }
}
