// All the entries that someone may see, to search, filter and sort.
import csv
import fields
import text_search
import time { Date }
import unicode
import extra/data_table { FilterOption, Query, ServerPage }
import server/backend { User }
import ../share/contribution { Amount, Points }
import ../share/rates { Kind }
import ./access
import ./entry { Entry, Status }
import ./state { State }

pub data Line {
  id: Text,
  description: Text,
  founder_id: Text,
  founder: Text,
  day: Date,
  last_day: Date,
  kind: Kind,
  amount: Amount,
  status: Status,
  points: Points,
}

pub Line is fields.Fields

// `points` adds up every line that matches, and not just this page's.
pub data Found { page: ServerPage<Line>, points: Points, founders: List<FilterOption> }

export query search(user: User, db: State, query: Query) -> Found {
  all = access.entries(db, user).map(((id, saved)) => line_for(db, id, saved))
  matching = in_order(all.filter(line => matches(line, query)), query)
  Found {
    page: query.page_of(matching),
    points: matching.sum(line => line.points),
    founders: Map
      .of(all, line => (line.founder_id, line.founder))
      .map((id, name) => FilterOption { value: id, label: name })
      .sorted_by(option => unicode.lower(option.label)),
  }
}

// Every entry that matches, for an accountant or a lawyer.
export query spreadsheet(user: User, db: State, query: Query) -> Text {
  entries = Map.of(access.entries(db, user), ((id, saved)) => (copy id, copy saved))
  all = entries.map((id, saved) => line_for(db, id, saved))
  matching = in_order(all.filter(line => matches(line, query)), query)
  sheet_of(matching.map(line => cells_for(db, line, entries[line.id])))
}

// Excel needs the mark at the start.
fn sheet_of(rows: [List<Text>]) -> Text {
  var sheet = csv.Writer.for_people(',', [:words, :words])
  sheet.write_row([
    "Contribution", "Founder", "First day", "Last day", "Kind", "Amount", "Unit", "Rate",
    "Vouched by", "Repaid", "Points",
  ])

  for row in rows { sheet.write_row(row) }
  "\u{feff}{sheet.take_text()}"
}

fn cells_for(db: State, line: Line, saved: Entry) -> List<Text> {
  [
    line.description,
    line.founder,
    "{line.day}",
    "{line.last_day}",
    line.kind.name,
    "{line.amount}",
    if line.kind is :hours { "hours" } else { db.company.currency.code },
    "{saved.rate}",
    db.name_of(saved.vouch?.by else ""),
    "{saved.repaid()}",
    "{line.points}",
  ]
}

fn line_for(db: State, id: Str, saved: Entry) -> Line {
  logged = saved.contribution
  Line {
    id,
    description: logged.description,
    founder_id: saved.founder_id,
    founder: db.name_of(saved.founder_id),
    day: logged.day,
    last_day: logged.last_day(),
    kind: logged.kind,
    amount: logged.amount,
    status: saved.status(),
    points: saved.points(),
  }
}

// Whether the query's search and filters find this entry, on any page.
pub fn finds(db: State, query: Query, id: Str, saved: Entry) -> Bool {
  matches(line_for(db, id, saved), query)
}

fn matches(line: Line, query: Query) -> Bool {
  passes(query, "founder", line.founder_id)
    and passes(query, "kind", line.kind.name)
    and passes(query, "status", line.status.name)
    and query.search_words()
      .all(word => text_search.contains("{line.description} {line.founder}", word))
}

fn passes(query: Query, field: Str, value: Str) -> Bool {
  checked = query.filter_values(field)
  checked.is_empty() or checked.has(value)
}

fn in_order(take lines: List<Line>, query: Query) -> List<Line> {
  order = query.order("-day")
  var sorted = match order.field {
    "description" => lines.sorted_by(line => unicode.lower(line.description))
    "founder" => lines.sorted_by(line => (unicode.lower(line.founder), line.day))
    "amount" => lines.sorted_by(line => (Int(line.kind), line.amount))
    "kind" => lines.sorted_by(line => (Int(line.kind), line.day))
    "status" => lines.sorted_by(line => (Int(line.status), line.day))
    "points" => lines.sorted_by(line => line.points)
    else => lines.sorted_by(line => line.day)
  }

  if order.is_descending { sorted.reverse() }
  sorted
}
