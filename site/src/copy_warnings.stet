// The marks on an entry or a payment that may be a copy.
import icons { Icon }
import ../../src/copies { EntryTwin }
import ../../src/payment_copies { PaymentTwin }

pub const payments_have_in_common = "the same person paid, kind, amount and day paid"

pub view EntryCopyWarning(twin: EntryTwin) {
  <CopyWarning in_common="the same founder, kind, amount and days">
    <a href="/entries/{twin.id}">{twin.description}</a>
  </CopyWarning>
}

// For a waiting payout or single repayment.
pub view PaymentCopyWarning(twin: PaymentTwin) {
  <CopyWarning in_common={payments_have_in_common}>
    match twin {
      :payout(id) => <a href="/payouts/{id}">"a payout"</a>
      :waiting_on(id) | :confirmed_on(id) => <a href="/entries/{id}">"a single repayment"</a>
    }
  </CopyWarning>
}

// `children` is the link to the twin.
view CopyWarning(in_common: Str, children: view()) {
  <p class="alert warning possible-copy">
    <Icon name={icons.triangle_alert}/>
    <span>"Possible copy of " children() ", which has {in_common}."</span>
  </p>
}
