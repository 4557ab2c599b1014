// An entry's repayments, and the one that's waiting to be confirmed.
import calls
import icons { Icon }
import locale
import widgets/dialog
import ../../share/company { Currency }
import ../../share/contribution { Points }
import ../../src/entries { EntryDetails, PaymentDetails }
import ../../src/payment_copies { PaymentTwin }
import ../../src/repayments
import ./wording

pub view Repayments(entry: EntryDetails, currency: Currency) {
  <ul class="list repayments">
    for i, paid in entry.repayments key i {
      <li>
        <Icon name={icons.hand_coins}/>
        <PaymentText entry={entry} paid={paid} currency={currency}/>
        <span class="number">"−{wording.points(paid.points)} points"</span>
      </li>
    }
  </ul>
}

pub view PaymentText(entry: EntryDetails, paid: PaymentDetails, currency: Currency) {
  live amount = wording.amount(entry.contribution.kind, paid.payment.amount, currency)

  <div>
    "{@amount} repaid on {locale.date(paid.payment.day)}"
    <small>
      "Recorded by {paid.recorded_by}"
      if paid.confirmed_by is some(name) { ", confirmed by {name}" }
    </small>
    if not paid.payment.note.is_blank() { <small class="notes">{paid.payment.note}</small> }
    if paid.payout_id is some(id) {
      <small>"Part of " <a href="/payouts/{id}">"a payout"</a></small>
    }
  </div>
}

pub view ProposalButtons(entry: EntryDetails, proposed: PaymentDetails) {
  live decision = calls.deciding_on(entry.version)
  live may_confirm = entry.allowed.has(:confirm_repayment)

  <div class="row">
    if @may_confirm {
      <button
        class="primary"
        on.click={
          if await ask_if_paid(proposed.points, entry.founder, entry.proposal_twin) {
            await Server.repayments.confirm(@decision.seen)
          }
        }
      >
        "Confirm"
      </button>
    }
    if entry.allowed.has(:drop_repayment) {
      <button on.click={await Server.repayments.drop(@decision.seen)}>
        if @may_confirm { "Turn down" } else { "Withdraw" }
      </button>
    }
  </div>
}

// The mark on a waiting payout or single repayment.
pub view PaymentCopyWarning(twin: PaymentTwin) {
  <p class="alert warning possible-copy">
    <Icon name={icons.triangle_alert}/>
    <span>
      "Possible copy of "
      match twin {
        :payout(id) => <a href="/payouts/{id}">"a payout"</a>
        :waiting_on(id) | :confirmed_on(id) => <a href="/entries/{id}">"a single repayment"</a>
      }
      ", which has {in_common}."
    </span>
  </p>
}

const in_common = "the same person paid, kind, amount and day paid"

pub fn ask_if_paid(points: Points, founder: Text, twin: PaymentTwin?) -> Bool {
  var detail: Text =
    "It removes {wording.points(points)} points from {founder}, and can't be undone."
  if twin is not none {
    detail = "It may be a copy, since another payout or repayment has {in_common}. {detail}"
  }

  await dialog.confirm("Was this really paid?", detail: detail, accept: "Yes, it was paid")
}
