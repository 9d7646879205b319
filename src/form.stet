// A site's details as the planner types them, and the checks that turn them back into a site.
import unicode
import ./plan { Name, Site, max_amount, weeks_in_year }

// `default` is what a new site's form starts with. The demand and the space have no sensible one.
pub table Field | title: Str   | default: Str | unit: Str {
  demand        | "Demand"     | ""           | "doses a week, for its own patients"
  interval      | "Interval"   | "4"          | "weeks between deliveries"
  first_week    | "First week" | "1"          | "of the year with a delivery"
  reserve       | "Reserve"    | "0"          | "doses"
  space         | "Space"      | ""           | "boxes in the refrigerator"
}

// `numbers` has what was typed for each field, in the order of `Field.all`.
pub data Form { name: Text, is_store: Bool, supplier: Text?, numbers: List<Text> }

pub data Mistake { message: Text }

pub fn Form.of(site: Site) -> Form {
  numbers = Field.all.map(field => "{value_of(site, field)}")
  Form { name: site.name, is_store: site.kind is :store, supplier: site.supplier, numbers }
}

pub fn Form.for_new_site(take supplier: Text?) -> Form {
  numbers = Field.all.map(field => "{field.default}")
  Form { name: "", is_store: supplier is none, supplier, numbers }
}

pub fn value_of(site: Site, field: Field) -> Int {
  match field {
    :demand => site.demand
    :interval => site.interval
    :first_week => site.first_week
    :reserve => site.reserve
    :space => site.space
  }
}

pub fn Form.site(self) -> Site {
  name = Name.of(unicode.trim(@name))
    else fail Mistake { message: "the name must be one line of text" }
  demand = @number(:demand, 0, max_amount)
  interval = @number(:interval, 1, weeks_in_year)
  Site {
    name,
    kind: if @is_store { :store } else { :clinic },
    supplier: @supplier,
    demand,
    interval,
    first_week: @number(:first_week, 1, interval),
    reserve: @number(:reserve, 0, max_amount),
    space: @number(:space, 0, max_amount),
  }
}

fn Form.number(self, field: Field, low: Int, high: Int) -> Int {
  whole_number(field.title.lower_ascii(), @numbers[Int(field)], low, high)
}

pub fn whole_number(what: Str, typed: Str, low: Int, high: Int) -> Int {
  if typed.trim().to_int() is some(number) and low <= number <= high { return number }
  fail Mistake { message: "the {what} must be a whole number from {low} to {high.with_commas()}" }
}
