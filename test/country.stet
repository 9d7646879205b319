// Writes the file of a plan the size of a whole country's, for the scripts beside this file.

// A site's demand, interval, first week, reserve and space. With no demand, it's a store.
pub type Figures = (Int, Int, Int, Int, Int)

// Central supplies the districts, and each of those supplies 40 clinics every four weeks.
pub fn file(central: Figures, districts: [Figures], clinic_space: Int) -> Text {
  var sites: List<Text> = [site("Central", none, central)]
  for number, district in districts {
    name = "District {number}"
    sites.push(site(name, "Central", district))
    for clinic in 0..40 {
      figures = (50 + 5 * clinic, 4, clinic % 4 + 1, 200, clinic_space)
      sites.push(site("Clinic {number}-{clinic}", name, figures))
    }
  }

  `{"doses_per_box":100,"sites":[` + sites.join(",") + "]}"
}

fn site(name: Str, supplier: Str?, figures: Figures) -> Text {
  (demand, interval, first_week, reserve, space) = figures
  kind = if demand == 0 { "store" } else { "clinic" }
  above = if supplier is some(store) { "\"{store}\"" } else { "null" }
  "\{\"name\":\"{name}\",\"kind\":\"{kind}\",\"supplier\":{above}"
    + ",\"demand\":{demand},\"interval\":{interval},\"first_week\":{first_week}"
    + ",\"reserve\":{reserve},\"space\":{space}}"
}
