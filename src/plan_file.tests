import ./helpers { plan_of }
import ./samples { Sketch, sketched }

const one_clinic = """
  \{"doses_per_box": 10, "sites": [
    \{"name": "Gahini", "kind": "clinic", "demand": 7, "interval": 4, "reserve": 5, "space": 3}
  ]}
  """

fn refusal(text: Str) -> Text {
  _ = decode(text) catch e { return e.reason }
  "accepted"
}

test "a site may leave out its supplier and first week" {
  expect decode(one_clinic).on_screen.sites()
    == [Site { name: "Gahini", kind: :clinic, demand: 7, interval: 4, reserve: 5, space: 3 }]
}

test "a mistake in the file is named" {
  expect refusal(one_clinic.replace("7", "-7")).contains("sites[0].demand")
  expect refusal(one_clinic.replace("4", "0")).contains("sites[0].interval")
  expect refusal(one_clinic.replace("10", "0")).contains("doses_per_box")
  expect refusal(one_clinic.replace("4", `4, "first_week": 5`)).contains("later than the interval")
  expect refusal(one_clinic.replace("4", `4, "suplier": "East"`)).contains("suplier")
  expect refusal(one_clinic.replace("4", `4, "supplier": "East"`))
    == "there is no supplier called East"
}

fn with_in_force(list: Str) -> Text { one_clinic.replace("]}", "], \"in_force\": {list}}") }

test "a file without in_force is in force as it stands, and with an empty one nothing is" {
  expect not decode(one_clinic).differ()
  expect decode(with_in_force("[]")).in_force.nodes.is_empty()
}

test "a bad in_force is refused, with a reason that names it" {
  site = `{"name": "A", "kind": "store", "demand": 7, "interval": 4, "reserve": 5, "space": 3}`
  expect refusal(with_in_force("[{site}]")) == "accepted"

  // A file that isn't JSON at all has no fields to name.
  expect refusal(with_in_force("[{site.replace("7,", "7")}]")).contains("syntax error at line 3")

  list = each(
    "null",
    "3",
    site,
    "[{site}, {site.replace("A", "a")}]",
    "[{site.replace("7", "-7")}]",
    "[{site.replace("space", "room")}]",
    "[{site.replace("4", `4, "first_week": 5`)}]",
    "[{site.replace("4", `4, "supplier": "A"`)}]",
    "[{site.replace("4", `4, "supplier": "Gahini"`)}]",
  )
  expect refusal(with_in_force(list)).contains("in_force")
}

test "saved plans read back the same, and have in_force only if they differ" (
  box: u8,
  sketches: List<Sketch>,
  earlier: List<Sketch>,
  site: Site,
) {
  tree = sketched(box, sketches)
  alone = plan_of(tree.doses_per_box, [Site { ..site, supplier: none }])
  for on_screen in [tree, alone] {
    for in_force in [tree, alone, sketched(box, earlier)] {
      both = Plans.new(on_screen, in_force)
      expect decode(encode(both)) == both
      expect encode(both).contains(`],"in_force":[`) == (on_screen != in_force)
    }
  }
}
