import ./helpers { clinic, plan_of, store }
import ./samples { Sketch, sketched }

data Row { week: Int, from: Text, to: Text, boxes: Int, doses: Int, short: Int }

Row is csv.Csv {
  week as "Week"
  from as "From"
  to as "To"
  boxes as "Boxes"
  doses as "Doses"
  short as "Boxes short"
}

test "the calendar lists each week's deliveries from the top down, with any shortfall" {
  replay = Replay.of(plan_of(10, [store("East", interval: 2), clinic("Gahini", "East")]))
  expect to_csv(replay).starts_with("\u{feff}")
  expect to_csv(replay).lines().first_items(4) == [
    "Week,From,To,Boxes,Doses,Boxes short",
    "1,East,Gahini,2,20,2",
    "3,,East,2,20,0",
    "5,East,Gahini,2,20,2",
  ]
}

test "an order that gets no box at all is listed" {
  tree =
    plan_of(10, [store("East", interval: 2), clinic("Gahini", "East"), clinic("Kabare", "East")])
  expect to_csv(Replay.of(tree)).lines()[1..3] == ["1,East,Gahini,4,40,0", "1,East,Kabare,0,0,4"]
}

test "a delivery week in which nothing is needed has no row" {
  expect to_csv(Replay.of(plan_of(10, [clinic("Gahini", none, demand: 0)]))).lines().size == 1
}

test "the rows are exactly the year's orders" (box: u8, sketches: List<Sketch>) {
  replay = Replay.of(sketched(box, sketches))
  var expected = List<Row>()
  for week in 1..=52 {
    for at, site in replay.plan.sites() {
      boxes = replay.entry(week, at).received
      doses = boxes * replay.plan.doses_per_box
      short = replay.entry(week, at).ordered - boxes
      expected.push(Row { week, from: site.supplier else "", to: site.name, boxes, doses, short })
    }
  }

  expect csv.decode<Row>(to_csv(replay), ',') == expected.filter(row => row.boxes + row.short > 0)
}

test "a name can't break a row, or run as a formula" {
  replay = Replay.of(plan_of(10, [clinic("=Gahini, old", none)]))
  expect to_csv(replay).lines()[1] == `"1","","'=Gahini, old","4","40","0"`
}

test "the calendar alone accounts for every site's stock" (box: u8, sketches: List<Sketch>) {
  replay = Replay.of(sketched(box, sketches))
  rows = csv.decode<Row>(to_csv(replay), ',')
  expect rows.all(row => 1 <= row.week <= 52 and row.doses == row.boxes * replay.plan.doses_per_box)
  for at, site in replay.plan.sites() {
    var stock: Int = replay.entry(1, at).opening
    for week in 1..=52 {
      stock += rows.sum(row => if row.week == week and row.to == site.name { row.doses } else { 0 })
      stock -= rows.sum(row => if row.week == week and row.from == site.name {
        row.doses
      } else {
        0
      })

      stock -= replay.entry(week, at).given
      expect stock == replay.entry(week, at).closing
    }
  }
}
