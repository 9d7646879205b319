// The year's deliveries, as a spreadsheet.
import csv
import ./plan { Weeks, weeks_in_year }
import ./replay { Replay }

// The site at `at` got `boxes` in this week, and had asked for `short` more.
data Order { week: Weeks, at: Size, boxes: Size, short: Int }

spec fn is_in_ledger(order: Order, replay: Replay) -> Bool {
  order.at < replay.plan.nodes.size
    and order.boxes == replay.entry(order.week, order.at).received
    and order.boxes + order.short == replay.entry(order.week, order.at).ordered
}

spec fn comes_before(order: Order, week: Int, at: Int) -> Bool {
  order.week < week or (order.week == week and order.at < at)
}

spec fn has_order(orders: [Order], week: Int, at: Int) -> Bool {
  any order in orders { order.week == week and order.at == at }
}

// An order is listed even if none of it can be sent, so that the gap can be seen.
fn orders_of(replay: Replay) -> List<Order> {
  claim every week in 1..=weeks_in_year {
    every at in 0..replay.plan.nodes.size {
      if replay.entry(week, at).ordered > 0 { has_order(result, week, at) }
    }
  }

  // No delivery is made up, or listed twice.
  claim every order in result {
    is_in_ledger(order, replay) and order.boxes + order.short > 0
  }

  claim every i in 1..result.size { comes_before(result[i - 1], result[i].week, result[i].at) }

  var orders = List<Order>()
  for week in 1..weeks_in_year + 1 {
    for at in 0..replay.plan.nodes.size {
      entry = replay.entry(week, at)
      if entry.ordered == 0 { continue }
      orders.push(Order { week, at, boxes: entry.received, short: entry.ordered - entry.received })
    }
  }

  orders
}

pub fn to_csv(replay: Replay) -> Text {
  var sheet = csv.Writer.for_people(',', [:general, :words, :words])
  sheet.write_row(["Week", "From", "To", "Boxes", "Doses", "Boxes short"])
  for order in orders_of(replay) {
    site = replay.plan.nodes[order.at].site
    sheet.write_row([
      "{order.week}",
      site.supplier else "",
      site.name,
      "{order.boxes}",
      "{order.boxes * replay.plan.doses_per_box}",
      "{order.short}",
    ])
  }

  // Without the byte-order mark, Excel misreads accents.
  "\u{feff}{sheet.take_text()}"
}
