import ./helpers { Sketch, clinic, plan_of, sketched, store }

data Row { week: Int, from: Text, to: Text, boxes: Int, doses: Int }

Row is csv.Csv {
  week as "Week"
  from as "From"
  to as "To"
  boxes as "Boxes"
  doses as "Doses"
}

test "the calendar lists each week's deliveries from the top down, with any shortfall" {
  year = Replay.of(plan_of([store("East", interval: 2), clinic("Gahini", "East")]))
  expect to_csv(year).starts_with("\u{feff}")
  expect to_csv(year).lines().first_items(4) == [
    "Week,From,To,Boxes,Doses,Boxes short",
    "1,East,Gahini,2,20,2",
    "3,,East,2,20,0",
    "5,East,Gahini,2,20,2",
  ]
}

test "a name can't break a row, or run as a formula" {
  year = Replay.of(plan_of([clinic("=Gahini, old", none)]))
  expect to_csv(year).lines()[1] == `"1","","'=Gahini, old","4","40","0"`
}

test "the calendar alone accounts for every site's stock" (box: u8, sketches: List<Sketch>) {
  year = Replay.of(sketched(box, sketches))
  rows = csv.decode<Row>(to_csv(year), ',')
  expect rows.all(row => 1 <= row.week <= 52 and row.doses == row.boxes * year.plan.doses_per_box)
  for at, site in year.plan.sites() {
    var stock: Int = year.entry(1, at).opening
    for week in 1..=52 {
      stock += rows.sum(row => if row.week == week and row.to == site.name { row.doses } else { 0 })
      stock -= rows.sum(row => if row.week == week and row.from == site.name {
        row.doses
      } else {
        0
      })

      stock -= year.entry(week, at).given
      expect stock == year.entry(week, at).closing
    }
  }
}
