// One payout: its parts, and while it waits, what it would do to the split.
import icons { Icon }
import locale
import router
import widgets/toasts
import ../../src/ownership
import ../../src/payment_copies { PaymentTwin }
import ../../src/payouts { Summary }
import ../../src/workspace
import ./copy_warnings { PaymentCopyWarning }
import ./layout { Shell }
import ./payout_views { Parts }
import ./settling { PayoutButtons }
import ./split_views { SplitChange }
import ./wording

view PayoutScreen(id: Text) at "/payouts/{id}" in Shell {
  live found = await Server.payouts.one(id)
  live context = await Server.workspace.context()
  live founders = await Server.ownership.standings()
  live payout = @found.summary
  live terms = @payout.terms
  live currency = @context.company.currency

  <title>"Payout to {@payout.founder}"</title>
  <header>
    <hgroup>
      <h1>"Payout to {@payout.founder}"</h1>
      <p class="summary">
        {wording.payout_summary(@terms.kind, @terms.total, @payout.entry_count, @currency)}
        " · paid on {locale.date(@terms.day)}"
      </p>
    </hgroup>
  </header>
  if @found.twin is some(twin) { <PaymentCopyWarning twin={twin}/> }
  <Agreement payout={@payout} twin={@found.twin}/>
  if not @terms.note.is_blank() {
    <div class="card stack"><h2>"Note"</h2><p class="notes">{@terms.note}</p></div>
  }
  if @payout.confirmed_by is none {
    <div class="card stack">
      <h2>"If this is confirmed"</h2>
      <SplitChange founders={@founders} founder_id={@terms.founder_id} by={-@payout.points}/>
    </div>
  }
  <h2>"Its parts, {wording.order(@terms.order).lower_ascii()}"</h2>
  <Parts parts={@found.parts} kind={@terms.kind} currency={@currency}/>
}

view Agreement(payout: Summary, twin: PaymentTwin?) {
  live points = wording.points(payout.points)

  <div class="review" class.is-agreed={payout.confirmed_by is not none} tabindex="-1">
    if payout.confirmed_by is some(name) {
      <Icon name={icons.badge_check}/>
      <p>
        "{payout.recorded_by} recorded this, and {name} confirmed it. It removed {@points} points."
      </p>
    } else {
      <Icon name={icons.hourglass}/>
      <p>"{payout.recorded_by} recorded this. Once it's confirmed, it removes {@points} points."</p>
      <PayoutButtons
        payout={payout}
        twin={twin}
        on.dropped={
          router.replace("/payouts")
          toasts.show("The payout is dropped.")
        }
      />
    }
  </div>
}
