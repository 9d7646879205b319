// The state of the interface, and what the planner can do to it. Nothing here reads or saves.
import cores
import io
import ./differences
import ./form { Form, Mistake }
import ./outlook { Outlook }
import ./peak_change { PeakChanges }
import ./plan { Plan, PlanError, Site, Weeks, max_amount, weeks_in_year }
import ./plans { NameInForce, Plans }
import ./replay { Replay }
import ./search { Search }
import ./suggestion { Suggestion }
import ./years { Year, Years }

// Every mode but `tree` is a dialog about the selected site or the whole plan.
pub type Mode =
  | tree
  | help
  | ledger(row: Size)
  | moving(row: Size)
  | adding(Form)
  | editing(Form)
  | sizing_box(typed: Text)
  | searching(Search)
  | ticking(Suggestion, row: Size)
  | comparing(differences: Frozen<List<Text>>)
  | confirming_quit
  | confirming_overwrite

// Saving that a key has asked for. files.stet does it, and reports back.
pub type Request = save_plan | overwrite_plan | save_calendar

// The line under the chart. A failure is kept whole, so that the view can fit its path to the
// screen.
pub type Notice = plain(Text) | failed_save(io.Error)

// Plans that undo can go back to, with the site that was selected.
pub data Version { plans: Frozen<Plans>, selected: Size }

// What's large is frozen, because the whole state is copied at each key press.
pub data App {
  years: Frozen<Years>,
  // The one that is on screen.
  year: Year = :settled,
  peak_changes: Frozen<PeakChanges> = Frozen.of(PeakChanges.empty()),
  history: List<Version> = [],
  selected: Size = 0,
  mode: Mode = :tree,
  notice: Notice = :plain(""),
  // Why the open form was refused.
  mistake: Text = "",
  // The plans as they were last read or saved.
  saved: Frozen<Plans>,
  request: Request? = none,
  // The program ends as soon as this is true and the plan is saved.
  wants_to_quit: Bool = false,
}

pub fn App.new(take opened: Plans) -> App {
  played = Frozen.of(Years.of(opened))
  App { saved: played.plans, years: played }
}

pub fn App.plans(self) -> read Plans { @years.plans.value }

pub fn App.plan(self) -> read Plan { @plans().on_screen }

pub fn App.outlook(self) -> read Outlook { @years.outlook(@year) }

pub fn App.other_outlook(self) -> read Outlook { @years.outlook(@year.other()) }

pub fn App.show_year(edit self, year: Year) {
  // The notice may have given the other year's peaks.
  if year != @year { @notice = :plain("") }
  @year = year
}

pub fn App.has_sites(self) -> Bool { not @plan().nodes.is_empty() }

// Returns the first site that is wanted, going down from `start` and then on from the top.
fn App.find_from(self, start: Size, is_wanted: fn(Size) -> Bool) -> Size? {
  count = @plan().nodes.size
  for step in 0..count {
    at = (start + step) % count
    if is_wanted(at) { return at }
  }

  none
}

pub fn App.select_next_trouble(edit self) {
  standings = @outlook().standings
  @selected = @find_from(
    @selected + 1,
    at => standings[at].is_short() or standings[at].is_overfull(),
  ) else {
    @notice = if @other_outlook().short_sites() + @other_outlook().overfull_sites() == 0 {
      :plain(
        "No site is short or overfull in weeks 1 to {weeks_in_year}. Later weeks aren't shown."
      )
    } else {
      :plain("No site is short or overfull in the {@year.words}. Press f for the other.")
    }

    return
  }
}

pub fn App.site(self) -> read Site { @plan().nodes[@selected].site }

pub fn App.close_dialog(edit self) {
  @mode = :tree
  @mistake.clear()
  @wants_to_quit = false
}

// Returns how many boxes the last change added to a site's peak.
pub fn App.peak_change(self, at: Size) -> Int { @peak_changes.added_to(@year, at) }

// Both a change and an undo end here.
fn App.switch_to(edit self, take next: Plans, selected: Size, what_happened: Str) {
  before = replace(edit @years, Frozen.of(Years.of(next)))
  @selected = selected
  @peak_changes = Frozen.of(PeakChanges.between(before.value, @years.value))
  @notice = :plain(@peak_changes.message(what_happened, @years.value, @year))
}

// `next` may add, remove or rename one site at most, which is how `PeakChanges` follows a rename.
fn App.change_plan(edit self, take next: Plans, selected: Size, what_happened: Str) {
  @close_dialog()
  if next == @plans() { return }

  @history.push(Version { plans: @years.plans, selected: @selected })
  @switch_to(next, selected, what_happened)
}

pub fn App.undo(edit self) {
  earlier = @history.pop() else {
    @notice = :plain("There is nothing to undo.")
    return
  }

  @switch_to(earlier.plans.value, earlier.selected, "Undone.")
}

// Goes on to a plan in which the planner has added `site`, or put it in place of the selected one.
fn App.change_site(edit self, take next: Plans, site: Site, what_happened: Str) {
  at = next.on_screen.find(site.name) else panic("the site was just put in the plan")
  @change_plan(next, at, what_happened)
}

// For changes that keep the site's name and kind, and give it a supplier that it may have.
fn App.adjust_site(edit self, take site: Site, what_happened: Str) {
  next = @plan().with_site(@selected, site) catch e { panic("{e.message()}") }
  @change_site(@plans().with_on_screen(next), site, what_happened)
}

pub fn App.change_interval(edit self, weeks: Int) {
  interval = Weeks.of(@site().interval + weeks) else {
    @notice = :plain("An interval is from 1 to {weeks_in_year} weeks.")
    return
  }

  @adjust_site(@site().with_interval(interval), "Every {interval.with_noun("week", "weeks")}.")
}

pub fn App.shift_deliveries(edit self, weeks: Int) {
  site = @site().shifted(weeks)
  @adjust_site(site, "From week {site.first_week}.")
}

// Returns the stores that could supply the selected site, and last none, for a supplier outside.
pub fn App.possible_suppliers(self) -> List<Size?> {
  branch_end = @plan().branch_end(@selected)
  var choices = List<Size?>()
  for at, node in @plan().nodes {
    if node.site.kind is :store and not @selected <= at < branch_end { choices.push(at) }
  }

  choices.push(none)
  choices
}

pub fn App.begin_move(edit self) {
  row = @possible_suppliers().find(@plan().nodes[@selected].supplier)
    else panic("a site's own supplier is a possible one")
  @mode = :moving(row)
}

pub fn App.move_to(edit self, choice: Size?) {
  var site = copy @site()
  site.supplier = if choice is some(at) { @plan().nodes[at].site.name } else { none }
  @adjust_site(site, "Moved.")
}

// A new site goes under the selected store, or beside the selected clinic.
pub fn App.begin_adding(edit self) {
  var supplier: Text? = none
  if @has_sites() {
    supplier = if @site().kind is :store { @site().name } else { @site().supplier }
  }

  @mode = :adding(Form.for_new_site(supplier))
}

pub fn App.submit_new_site(edit self, typed: Form) {
  site = typed.site() catch e { return @refuse(e.message) }
  next = Plan.of(@plan().doses_per_box, @plan().sites() + [site]) catch e {
    return @refuse(e.message())
  }

  @change_site(@plans().with_on_screen(next), site, "Added.")
}

pub fn App.submit_edit(edit self, typed: Form) {
  site = typed.site() catch e { return @refuse(e.message) }
  next = @plans().with_site(@selected, site) catch e {
    return match e {
      PlanError(problem) => @refuse(problem.message())
      NameInForce(other) => @refuse("the plan in force has another site called {other.name}")
    }
  }

  @change_site(next, site, "Changed.")
}

pub fn App.submit_box_size(edit self, typed: Str) {
  doses = form.whole_number("box size", typed, 1, max_amount) catch e { return @refuse(e.message) }
  @change_plan(@plans().with_box_size(doses), @selected, "Changed the box size.")
}

fn App.refuse(edit self, reason: Str) { @mistake = "Not changed: {reason}." }

pub fn App.remove_site(edit self) {
  name = copy @site().name
  if @plan().nodes.any(node => node.supplier == @selected) {
    @notice = :plain("Move or remove the sites that {name} supplies first.")
    return
  }

  others = @plan().sites().filter(site => site.name != name)
  next = Plan.of(@plan().doses_per_box, others) catch e { panic("{e.message()}") }
  @change_plan(@plans().with_on_screen(next), max(@selected - 1, 0), "Removed {name}.")
}

pub fn App.begin_comparing(edit self) {
  if @plans().differ() {
    @mode = :comparing(Frozen.of(differences.list(@plans())))
  } else {
    @notice = :plain("This plan is already in force.")
  }
}

pub fn App.put_in_force(edit self) {
  @change_plan(Plans.in_force_as_it_stands(@plan()), @selected, "This plan is now in force.")
}

// Searches for the selected store if it's overfull in the settled year, or else for the next one
// that is.
pub fn App.begin_search(edit self) {
  // A suggestion is measured against the plan on screen, from what the plan in force leaves it.
  claim if old @mode is :tree and @mode is :searching(begun) {
    begun.before.plan == @plan()
      and begun.stock.value == Replay.of(@plans().in_force.value).stock_left_for(@plan())
  }

  if @plans().in_force.nodes.is_empty() {
    @notice = :plain("No site is in force yet, so press p first.")
    return
  }

  @show_year(:settled)
  @selected = @find_from(@selected, at => {
    @plan().nodes[at].site.kind is :store and @outlook().standings[at].is_overfull()
  }) else {
    @notice = :plain("No store is overfull.")
    return
  }

  stock = Replay.of(@plans().in_force.value).stock_left_for(@plan())
  @mode = :searching(Search.new(@years.settled.replay, @selected, stock))
}

// A step can take minutes, so it runs on another thread, and a signal drops it at once.
pub fn App.continue_search(edit self) {
  :searching(search) = @mode else return
  next = cores.compute(() => {
    var stepped = copy search
    stepped.step()
    stepped
  }) else return

  @mode = :searching(next)
  @offer_shifts_if_done()
}

pub fn App.stop_search(edit self) {
  if edit @mode is :searching(search) { search.stop() }
  @offer_shifts_if_done()
}

fn App.offer_shifts_if_done(edit self) {
  if @mode is :searching(found) and found.is_done() and found.lowers_peak() {
    @mode = :ticking(Suggestion.new(found), 0)
  }
}

pub fn App.toggle_shift(edit self, at: Size) {
  if edit @mode is :ticking(offer, _) { offer.toggle(at) }
}

pub fn App.accept_shifts(edit self, offer: Suggestion) {
  require offer.search.before.plan == @plan()
  proved require not offer.causes_shortage
  claim @plan() == offer.replay.plan

  // The table's figures come from the same year as the dialog's.
  claim @years.settled.replay == offer.replay.value

  // The shifts haven't happened yet, so the next suggestion starts from the same plan in force.
  claim @plans().in_force.value == old @plans().in_force.value

  count = offer.ticked_shifts().size
  if count == 0 {
    @close_dialog()
    @notice = :plain("No shift is ticked.")
    return
  }

  what_happened = "Made {count.with_noun("shift", "shifts")}."
  @change_plan(@plans().with_on_screen(offer.replay.plan), offer.search.store, what_happened)
}

pub fn App.has_unsaved_changes(self) -> Bool { @plans() != @saved.value }

pub fn App.ask_to_quit(edit self) {
  @wants_to_quit = true
  if @has_unsaved_changes() { @mode = :confirming_quit }
}

pub fn App.report_saved(edit self) {
  @saved = @years.plans
  @mode = :tree
  @notice = :plain("Saved the plan.")
}

pub fn App.report_not_saved(edit self, problem: io.Error) {
  @close_dialog()
  @notice = :failed_save(problem)
}
