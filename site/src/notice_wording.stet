// How a change to the team, the rates or the company is written in the activity.
import locale
import ../../share/company { Company }
import ../../share/rates { Kind, Period }
import ../../src/notice { AccountAct, Act }
import ../../src/roles { Role }
import ./wording

// What follows `by`, the name of whoever did it.
pub fn sentence(by: Str, act: Act) -> Text {
  match act {
    :described(was, now) =>
      "changed the company's {changes(company_parts(was), company_parts(now))}"
    :added_period(period) => "added the period {in_full(period)}"
    :changed_period(was, now) =>
      "changed {was.name}'s {changes(period_parts(was), period_parts(now))}"
    :removed_period(period) => "removed the period {in_full(period)}"
    :payout(_) => panic("the server sends a payout's line as a subject of its own")
    :account(AccountAct { name, step, .. }) => match step {
      :invited(role) =>
        "invited {name} as {if role is :observer { "an" } else { "a" }} {title(role)}"
      :withdrew => "withdrew {name}'s invitation"
      :set_role(was, now) => "changed {name}'s role from {title(was)} to {title(now)}"
      :disabled => "disabled {name}'s account"
      :enabled => "enabled {name}'s account again"
      :renamed(was, now) if name == by => "changed their name from “{was}” to “{now}”"
      :renamed(was, now) => "changed {name}'s name from “{was}” to “{now}”"
      :added_as_lead => "added {name} as a lead founder, from its settings"
    }
  }
}

fn title(role: Role) -> Text { wording.role(role).lower_ascii() }

// One value of a record, as it's written.
data Part { label: Text, value: Text }

fn company_parts(details: Company) -> List<Part> {
  [
    Part { label: "name", value: "“{details.name}”" },
    Part { label: "currency", value: details.currency.code },
    Part { label: "time zone", value: details.time_zone },
  ]
}

fn period_parts(period: Period) -> List<Part> {
  [
    Part { label: "name", value: "“{period.name}”" },
    Part { label: "first day", value: locale.date(period.starts) },
  ] + rate_parts(period)
}

fn rate_parts(period: Period) -> List<Part> {
  Kind.all.map(kind => Part { label: kind.name, value: locale.number(period.rates.of_kind(kind)) })
}

fn in_full(period: Period) -> Text {
  each_rate = rate_parts(period).map(part => "{part.label} at {part.value}")
  "{period.name}, from {locale.date(period.starts)}, with {each_rate[0]}, {each_rate[1]} and {each_rate[2]}"
}

// Gives the parts that differ, as in "hours from 0 to 60, and its spending from 1 to 2".
fn changes(was: [Part], now: [Part]) -> Text {
  var found = List<Text>()
  for i, part in was {
    if part != now[i] {
      found.push("{part.label} from {part.value} to {now[i].value}")
    }
  }

  found.join(", and its ")
}
