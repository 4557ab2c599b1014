// What each person is owed, and the payouts.
import icons { Icon }
import extra/data_table
import ../../share/company { Currency }
import ../../src/owed { Balance }
import ../../src/payouts
import ../../src/workspace { Context }
import ./layout { Shell }
import ./payout_views { PayoutRow }
import ./wording

view OwedScreen() at "/payouts" in Shell {
  live context = await Server.workspace.context()
  live balances = await Server.owed.balances()
  live listed = await Server.payouts.list()

  <title>"Payouts"</title>
  <header>
    <hgroup>
      <h1>"What's owed"</h1>
      <p>"The hours and money that have been vouched for, and how much has been paid back."</p>
    </hgroup>
    if @context.my_role is not :observer {
      <a class="button primary" href="/pay"><Icon name={icons.hand_coins}/>"Record a payout"</a>
    }
  </header>
  <Balances balances={@balances} context={@context}/>
  <div class="card">
    <h2>"Payouts"</h2>
    if @listed.is_empty() {
      <p class="muted">"None yet. A payout is one repayment, spread over many entries."</p>
    }
    <ul class="list">
      for payout in @listed {
        <PayoutRow payout={payout} currency={@context.company.currency}>
          if payout.confirmed_by is none {
            <span class="badge warning">"Waiting"</span>
          } else {
            <span class="badge success">"Confirmed"</span>
          }
        </PayoutRow>
      }
    </ul>
  </div>
}

view Balances(balances: List<Balance>, context: Context) {
  live table = data_table.table(
    balances,
    balance => "{balance.founder_id} {balance.kind.name}",
    columns(),
    is_paged: false,
  )

  <data_table.Table
    table={@table}
    label="What's owed"
    class="owed"
    empty={
      if context.my_role is :observer {
        "Nothing of yours has been vouched for yet."
      } else {
        "Nothing has been vouched for yet."
      }
    }
  >
    view cell(balance, field) { {cell_text(balance, field, context.company.currency)} }
  </data_table.Table>
}

// Hours and money can't be put in one order, so the amounts don't sort.
fn columns() -> List<data_table.Column> {
  [
    data_table.column("founder", "Person and kind", cell_class: "wrap"),
    data_table.column("vouched", "Vouched for", sortable: false, numeric: true),
    data_table.column("repaid", "Repaid", sortable: false, numeric: true),
    data_table.column("left", "Left", sortable: false, numeric: true),
    data_table.column("waiting", "Of that, waiting", sortable: false, numeric: true),
  ]
}

fn cell_text(balance: Balance, field: Str, currency: Currency) -> Text {
  match field {
    "founder" => "{balance.founder} · {wording.kind(balance.kind)}"
    "vouched" => wording.amount(balance.kind, balance.vouched, currency)
    "repaid" => wording.amount(balance.kind, balance.repaid, currency)
    "left" => wording.amount(balance.kind, balance.left, currency)
    else => wording.amount(balance.kind, balance.waiting, currency)
  }
}
