// The year's deliveries, as a spreadsheet.
import csv
import ./plan { weeks_in_year }
import ./replay { Replay }

// A row is an order. It's listed even if none of it can be sent, so that the gap can be seen.
pub fn to_csv(year: Replay) -> Text {
  var sheet = csv.Writer.for_people(',', [:general, :words, :words])
  sheet.write_row(["Week", "From", "To", "Boxes", "Doses", "Boxes short"])
  for week in 1..=weeks_in_year {
    for at, node in year.plan.nodes {
      entry = year.entry(week, at)
      if entry.ordered == 0 { continue }
      sheet.write_row([
        "{week}",
        node.site.supplier else "",
        node.site.name,
        "{entry.received}",
        "{entry.received * year.plan.doses_per_box}",
        "{entry.ordered - entry.received}",
      ])
    }
  }

  // Without the byte-order mark, Excel misreads accents.
  "\u{feff}{sheet.take_text()}"
}
