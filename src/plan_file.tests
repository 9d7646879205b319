import ./helpers { Sketch, sketched }

const one_clinic = """
  \{"doses_per_box": 10, "sites": [
    \{"name": "Gahini", "kind": "clinic", "demand": 7, "interval": 4, "reserve": 5, "space": 3}
  ]}
  """

fn refusal(text: Str) -> Text {
  _ = decode(text) catch e { return e.reason }
  "accepted"
}

test "a site may leave out its supplier and first week" {
  expect decode(one_clinic).sites()
    == [Site { name: "Gahini", kind: :clinic, demand: 7, interval: 4, reserve: 5, space: 3 }]
}

test "a mistake in the file is named" {
  expect refusal(one_clinic.replace("7", "-7")).contains("sites[0].demand")
  expect refusal(one_clinic.replace("4", "0")).contains("sites[0].interval")
  expect refusal(one_clinic.replace("10", "0")).contains("doses_per_box")
  expect refusal(one_clinic.replace("4", `4, "first_week": 5`)).contains("later than the interval")
  expect refusal(one_clinic.replace("4", `4, "suplier": "East"`)).contains("suplier")
  expect refusal(one_clinic.replace("4", `4, "supplier": "East"`))
    == "there is no supplier called East"
}

test "a saved plan reads back the same" (box: u8, sketches: List<Sketch>, site: Site) {
  tree = sketched(box, sketches)
  expect decode(encode(tree)) == tree
  alone = Plan.of(1, [Site { ..site, supplier: none }])
  expect decode(encode(alone)) == alone
}
