// The settled year has to be the plan's own, even if its deliveries are slow.
import ./calendar
import ./helpers { clinic, plan_of, store }
import ./plan { Site, Weeks }
import ./screen { Screen, down, left, open }

fn Screen.ages(self) -> List<Text> {
  @state.outlook().journeys.map(longest => longest?.text() else "-")
}

test "a quarterly plan has its real ages, and each shift of its clinic gains a week" {
  var shown = open(plan_of(100, [
    store("Central", interval: 13, reserve: 400, space: 99),
    store("District", "Central", interval: 13, first_week: 2, reserve: 1300, space: 99),
    clinic("Clinic", "District", demand: 100, interval: 13, first_week: 5, reserve: 100, space: 99),
  ]))
  expect shown.ages() == ["14", "30", "34"]
  expect shown.state.outlook().standings.map(standing => standing.peak) == [17, 26, 14]

  shown.press("{down}{down}")
  for weeks in [33, 32, 31] {
    shown.press(left)
    expect shown.shows("A dose is up to {weeks} weeks on the way.")
  }
}

test "a yearly plan's calendar buys the 52 boxes that its patients use" {
  shown = open(plan_of(100, [
    store("Central", interval: 52, reserve: 400, space: 99),
    store("District", "Central", interval: 13, reserve: 400, space: 99),
    clinic("Clinic", "District", demand: 100, reserve: 400, space: 99),
  ]))
  rows = calendar.to_csv(shown.state.outlook().replay)
  expect rows.lines().filter(row => row.contains(",,")) == ["1,,Central,52,5200,0"]
  expect shown.ages() == ["52", "60", "64"]
}

test "an age has a + only if some of the first stock is left after three years" {
  (reserve, age) = each((10_000, "103"), (30_000, "208+"))
  shown = open(plan_of(100, [clinic("Clinic", none, demand: 100, reserve: reserve, space: 999)]))
  expect shown.ages() == [age] and shown.shows("A dose is up to {age} weeks on the way.")
}

test "with four yearly levels the first stock still lasts, so nothing is ordered from outside" {
  shown = open(plan_of(100, [
    store("Central", interval: 52, space: 99),
    store("Province", "Central", interval: 52, space: 99),
    store("District", "Province", interval: 52, space: 99),
    clinic("Clinic", "District", demand: 100, interval: 52, space: 99),
  ]))
  expect shown.ages() == ["157+", "157+", "157+", "208+"]
  expect calendar.to_csv(shown.state.outlook().replay).lines()[1..] == [
    "1,Central,Province,52,5200,0",
    "1,Province,District,52,5200,0",
    "1,District,Clinic,52,5200,0",
  ]
}

const yearly_rhythms: [Weeks] = [1, 2, 4, 13, 26, 52]

// With these intervals, and a demand of a whole box, nothing but the first stock can make one year
// differ from the next.
test "a plan whose rhythm repeats each year buys what its patients use, if nobody is short" (
  choices: [(u8, u8, u8); 3],
) {
  var sites: List<Site> = [
    store("Central"),
    store("District", "Central"),
    clinic("Clinic", "District", demand: 100),
  ]
  for at, edit site in sites {
    (rhythm, week, boxes) = choices[at]
    site.interval = yearly_rhythms[rhythm % yearly_rhythms.size]
    site.first_week = week % site.interval + 1
    site.reserve = Int(boxes) % 60 * 100
    site.space = 999
  }

  shown = open(plan_of(100, sites))
  if shown.state.outlook().short_sites() > 0 { return }
  replay = shown.state.outlook().replay
  expect List.filled_by(52, week => replay.entry(week + 1, 0).received).sum() == 52
}
