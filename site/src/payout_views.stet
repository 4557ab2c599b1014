// What the screens that show a payout share.
import icons { Icon }
import locale
import extra/data_table
import ../../share/company { Currency }
import ../../share/rates { Kind }
import ../../src/payment_copies { PaymentTwin }
import ../../src/payouts { PartDetails, Summary }
import ./copy_warnings { PaymentCopyWarning }
import ./wording

// An item of a list, which ends with `children`.
pub view PayoutRow(
  payout: Summary,
  currency: Currency,
  twin: PaymentTwin? = none,
  children: view(),
) {
  <li class="item">
    <span class="tile"><Icon name={icons.hand_coins}/></span>
    <div class="about">
      <a href="/payouts/{payout.id}">"Payout to {payout.founder}"</a>
      <small>
        {wording.payout_summary(
          payout.terms.kind, payout.terms.total, payout.entry_count, currency,
        )}
      </small>
      <p>"{payout.recorded_by} says that it was paid on {locale.date(payout.terms.day)}."</p>
      if twin is some(other) { <PaymentCopyWarning twin={other}/> }
    </div>
    <b class="number">"−{wording.points(payout.points)} points"</b>
    children()
  </li>
}

// These are in the order that the payout draws on them, a page at a time.
pub view Parts(parts: List<PartDetails>, kind: Kind, currency: Currency) {
  live table = data_table.table(parts, part => part.id, columns())

  <data_table.Table table={@table} label="Parts" class="parts in-pane">
    view cell(part, field) {
      match field {
        "description" => <a class="row-link" href="/entries/{part.id}">{part.description}</a>
        "last_day" => "{wording.days(part.day, part.last_day)}"
        "amount" => "{wording.amount(kind, part.amount, currency)}"
        else => "{wording.points(part.points)}"
      }
    }
  </data_table.Table>
  <data_table.Footer table={@table}/>
}

fn columns() -> List<data_table.Column> {
  [
    data_table.column("description", "Entry", cell_class: "wrap"),
    data_table.column("last_day", "Date"),
    data_table.column("amount", "Repaid", numeric: true),
    data_table.column("points", "Points removed", numeric: true),
  ]
}
