// How a change to the team, the rates or the company is written in the activity.
import ../../share/company { Company }
import ../../src/notice { Act }

// What follows the name of whoever did it.
pub fn sentence(act: Act) -> Text {
  match act {
    :described(was, now) =>
      "changed the company's {changes(company_parts(was), company_parts(now))}"
  }
}

// One value of a record, as it's written.
data Part { label: Text, value: Text }

fn company_parts(details: Company) -> List<Part> {
  [
    Part { label: "name", value: "“{details.name}”" },
    Part { label: "currency", value: details.currency.code },
    Part { label: "time zone", value: details.time_zone },
  ]
}

// Gives the parts that differ, as in "hours from 0 to 60, and its spending from 1 to 2".
fn changes(was: [Part], now: [Part]) -> Text {
  var found = List<Text>()
  for i, part in was {
    if part != now[i] {
      found.push("{part.label} from {part.value} to {now[i].value}")
    }
  }

  found.join(", and its ")
}
