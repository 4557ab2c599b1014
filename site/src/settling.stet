// The buttons that confirm or drop a waiting repayment or payout.
import calls
import widgets/dialog
import ../../share/contribution { Points }
import ../../src/access { Action }
import ../../src/entries { EntryDetails, PaymentDetails }
import ../../src/payment_copies { PaymentTwin }
import ../../src/payouts { Summary }
import ../../src/repayments
import ./copy_warnings { payments_have_in_common }
import ./wording

pub view ProposalButtons(entry: EntryDetails, proposed: PaymentDetails) {
  live decision = calls.deciding_on(entry.version)

  <SettleButtons
    allowed={entry.allowed}
    points={proposed.points}
    founder={entry.founder}
    twin={entry.proposal_twin}
    on.confirm={await Server.repayments.confirm(@decision.seen)}
    on.drop={await Server.repayments.drop(@decision.seen)}
  />
}

pub view PayoutButtons(payout: Summary, twin: PaymentTwin?, on.dropped) {
  <SettleButtons
    allowed={payout.allowed}
    points={payout.points}
    founder={payout.founder}
    twin={twin}
    on.confirm={await Server.payouts.confirm(payout.id)}
    on.drop={
      await Server.payouts.drop(payout.id)
      await on.dropped()
    }
  />
}

// Confirming would remove `points` from `founder`.
view SettleButtons(
  allowed: List<Action>,
  points: Points,
  founder: Text,
  twin: PaymentTwin?,
  on.confirm,
  on.drop,
) {
  live may_confirm = allowed.has(:confirm_repayment)

  <div class="row">
    if @may_confirm {
      <button
        class="primary"
        on.click={if await ask_if_paid(points, founder, twin) { await on.confirm() }}
      >
        "Confirm"
      </button>
    }
    if allowed.has(:drop_repayment) {
      <button on.click={await on.drop()}>
        if @may_confirm { "Turn down" } else { "Withdraw" }
      </button>
    }
  </div>
}

fn ask_if_paid(points: Points, founder: Text, twin: PaymentTwin?) -> Bool {
  var detail: Text =
    "It removes {wording.points(points)} points from {founder}, and can't be undone."
  if twin is not none {
    detail =
      "It may be a copy, since another payout or repayment has {payments_have_in_common}. {detail}"
  }

  await dialog.confirm("Was this really paid?", detail: detail, accept: "Yes, it was paid")
}
