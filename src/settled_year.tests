// The settled year has to be the plan's own, even if its deliveries are slow.
import ./calendar
import ./helpers { site_of }
import ./plan { Plan, Weeks }
import ./screen { Screen, down, left, open }

fn Screen.ages(self) -> List<Text> {
  @state.outlook().journeys.map(longest => longest?.text() else "-")
}

test "a quarterly plan has its real ages, and each shift of its clinic gains a week" {
  var shown = open(Plan.of(100, [
    site_of("Central", none, (0, 13, 1, 400, 99)),
    site_of("District", "Central", (0, 13, 2, 1300, 99)),
    site_of("Clinic", "District", (100, 13, 5, 100, 99)),
  ]))
  expect shown.ages() == ["14", "30", "34"]
  expect shown.state.outlook().standings.map(standing => standing.peak) == [17, 26, 14]

  shown.press("{down}{down}")
  for weeks in [33, 32, 31] {
    shown.press(left)
    expect shown.shows("A dose is up to {weeks} weeks on the way.")
  }
}

test "a yearly plan's calendar buys the 52 boxes that its patients use" {
  shown = open(Plan.of(100, [
    site_of("Central", none, (0, 52, 1, 400, 99)),
    site_of("District", "Central", (0, 13, 1, 400, 99)),
    site_of("Clinic", "District", (100, 4, 1, 400, 99)),
  ]))
  rows = calendar.to_csv(shown.state.outlook().replay)
  expect rows.lines().filter(row => row.contains(",,")) == ["1,,Central,52,5200,0"]
  expect shown.ages() == ["52", "60", "64"]
}

test "an age has a + only if some of the first stock is left after three years" {
  (reserve, age) = each((10_000, "103"), (30_000, "208+"))
  shown = open(Plan.of(100, [site_of("Clinic", none, (100, 4, 1, reserve, 999))]))
  expect shown.ages() == [age] and shown.shows("A dose is up to {age} weeks on the way.")
}

test "with four yearly levels the first stock still lasts, so nothing is ordered from outside" {
  shown = open(Plan.of(100, [
    site_of("Central", none, (0, 52, 1, 0, 99)),
    site_of("Province", "Central", (0, 52, 1, 0, 99)),
    site_of("District", "Province", (0, 52, 1, 0, 99)),
    site_of("Clinic", "District", (100, 52, 1, 0, 99)),
  ]))
  expect shown.ages() == ["157+", "157+", "157+", "208+"]
  expect calendar.to_csv(shown.state.outlook().replay).lines()[1..] == [
    "1,Central,Province,52,5200,0",
    "1,Province,District,52,5200,0",
    "1,District,Clinic,52,5200,0",
  ]
}

const yearly_rhythms: [Weeks] = [1, 2, 4, 13, 26, 52]

// With these intervals, and a demand of a whole box, nothing but the first stock can make one year
// differ from the next.
test "a plan whose rhythm repeats each year buys what its patients use, if nobody is short" (
  choices: [(u8, u8, u8); 3],
) {
  names: [Text] = ["Central", "District", "Clinic"]
  sites = List.filled_by(3, at => {
    (rhythm, week, boxes) = choices[at]
    interval = yearly_rhythms[rhythm % yearly_rhythms.size]
    demand = if at == 2 { 100 } else { 0 }
    figures = (demand, interval, week % interval + 1, Int(boxes) % 60 * 100, 999)
    site_of(names[at], names.get(at - 1), figures)
  })

  shown = open(Plan.of(100, sites))
  if shown.state.outlook().short_sites() > 0 { return }
  replay = shown.state.outlook().replay
  expect List.filled_by(52, week => replay.entry(week + 1, 0).received).sum() == 52
}
