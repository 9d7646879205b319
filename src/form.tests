import ./helpers { clinic }

fn refusal(field: Field, typed: Str) -> Text {
  var form = Form.of(clinic("Gahini", "East"))
  form.numbers[Int(field)] = typed
  _ = form.site() catch e { return e.message }
  "accepted"
}

test "a form that isn't touched gives the same site back" (site: Site) {
  expect Form.of(site).site() == site
}

test "a number that is out of range is refused, and the message gives the range" {
  expect refusal(:demand, each("", "-1", "1.5", "1000000000", "99999999999999999999"))
    == "the demand must be a whole number from 0 to 999,999,999"
  expect refusal(:interval, each("0", "53")) == "the interval must be a whole number from 1 to 52"
  expect refusal(:first_week, "5") == "the first week must be a whole number from 1 to 4"
  expect refusal(:space, " 999999999 ") == "accepted"
}

test "a site needs a name" {
  expect Form { ..Form.of(clinic("Gahini", none)), name: " " }.site() fails Mistake { .. }
}
