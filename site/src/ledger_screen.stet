// Every entry, in a table. The server sends a page at a time, and the address has the filters.
import browser
import icons { Icon }
import extra/data_table { DataTable, FilterOption, Query }
import ../../share/company { Currency }
import ../../share/rates { Kind }
import ../../src/entry { Status }
import ../../src/ledger { Line }
import ../../src/workspace
import ./layout { LogButton, Shell }
import ./review { StatusBadge }
import ./vouch_for_these { VouchForThese }
import ./wording

view LedgerScreen(
  edit search: Text = "",
  edit filter: Text = "",
  edit sort: Text = "",
  edit page: Int = 1,
  edit page_size: Int = 25,
) at "/entries" in Shell {
  live context = await Server.workspace.context()

  // An awaited query runs before its view is drawn, so it can't use `@query`. Nor can the table use
  // the one that comes back in `@found`, which is behind while the next page loads.
  live found = await Server.ledger.search(query_of(@search, @filter, @sort, @page, @page_size))
  live query = query_of(@search, @filter, @sort, @page, @page_size)
  live table = data_table.table(
    @found.page.rows,
    line => line.id,
    columns(@found.founders),
    @query,
    default_sort: "-day",
    server_total: @found.page.total,
    is_loading: @found.page.query != @query,
    on.query: (@search, @filter, @sort, @page, @page_size) = value.parts(),
  )

  <title>"Ledger"</title>
  <header>
    <hgroup>
      <h1>
        if @context.my_role is :observer { "Your entries" } else { "Ledger" }
      </h1>
      <p class="summary">
        "{@found.page.total.with_noun("entry", "entries")} · {wording.points(@found.points)} points"
      </p>
    </hgroup>
    <LogButton role={@context.my_role}/>
  </header>
  <DataTable
    table={@table}
    label="Entries"
    empty={
      if @context.my_role is :observer {
        "You have no entries, and only founders see the others'."
      } else {
        "Nothing has been logged yet."
      }
    }
  >
    view buttons() {
      <button
        on.click={Files.download(File([await Server.ledger.spreadsheet(@query)], "ledger.csv"))}
      >
        <Icon name={icons.download}/>
        "Download"
      </button>
      if @context.my_role is not :observer {
        // The key drops an open question if Back brings another search.
        <VouchForThese query={@query} key="{@search}|{@filter}"/>
      }
    }
    view cell(line, field) {
      <Cell line={line} field={field} currency={@context.company.currency}/>
    }
  </DataTable>
}

fn query_of(search: Text, filter: Text, sort: Text, page: Int, page_size: Int) -> Query {
  Query { search, filter, sort, page, page_size }
}

fn columns(founders: [FilterOption]) -> List<data_table.Column> {
  kinds = Kind.all.map(kind => FilterOption { value: kind.name, label: wording.kind(kind) })
  statuses =
    Status.all.map(status => FilterOption { value: status.name, label: wording.status(status) })
  [
    data_table.column("description", "Contribution", cell_class: "wrap"),
    data_table.column("founder", "Founder", options: founders),
    data_table.column("day", "Date"),
    data_table.column("kind", "Kind", options: kinds),
    data_table.column("amount", "Amount", numeric: true),
    data_table.column("status", "Status", options: statuses),
    data_table.column("points", "Points", numeric: true),
  ]
}

view Cell(line: Line, field: Str, currency: Currency) {
  match field {
    "description" => <a class="row-link" href="/entries/{line.id}">{line.description}</a>
    "founder" => "{line.founder}"
    "day" => "{wording.days(line.day, line.last_day)}"
    "kind" => <span class="with-icon">
      <Icon name={wording.icon(line.kind)}/>{wording.kind(line.kind)}
    </span>
    "amount" => "{wording.amount(line.kind, line.amount, currency)}"
    "status" => <StatusBadge status={line.status}/>
    else => "{wording.points(line.points)}"
  }
}
