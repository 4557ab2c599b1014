// An entry's repayments, and the one that's waiting to be confirmed.
import icons { Icon }
import locale
import ../../share/company { Currency }
import ../../src/entries { EntryDetails, PaymentDetails }
import ./wording

pub view Repayments(entry: EntryDetails, currency: Currency) {
  <ul class="list repayments">
    for i, paid in entry.repayments key i {
      <li>
        <Icon name={icons.hand_coins}/>
        <PaymentText entry={entry} paid={paid} currency={currency}/>
        <span class="number">"−{wording.points(paid.points)} points"</span>
      </li>
    }
  </ul>
}

pub view PaymentText(entry: EntryDetails, paid: PaymentDetails, currency: Currency) {
  live amount = wording.amount(entry.contribution.kind, paid.payment.amount, currency)

  <div>
    "{@amount} repaid on {locale.date(paid.payment.day)}"
    <small>
      "Recorded by {paid.recorded_by}"
      if paid.confirmed_by is some(name) { ", confirmed by {name}" }
    </small>
    if not paid.payment.note.is_blank() { <small class="notes">{paid.payment.note}</small> }
    if paid.payout_id is some(id) {
      <small>"Part of " <a href="/payouts/{id}">"a payout"</a></small>
    }
  </div>
}
