// What's waiting for this person: payouts and repayments to confirm, questions to answer and
// entries to vouch for.
import icons { Icon }
import locale
import ../../share/company { Currency }
import ../../src/entries { EntryDetails }
import ../../src/inbox { Tray }
import ../../src/workspace
import ./copy_warnings { EntryCopyWarning, PaymentCopyWarning }
import ./layout { Shell }
import ./payout_views { PayoutRow }
import ./receipt_views { ReceiptLink }
import ./review { ReviewButtons }
import ./settling { PayoutButtons, ProposalButtons }
import ./wording

table heading(tray: Tray) -> Str {
  :to_confirm   => "Repayments to confirm"
  :to_answer    => "Questions to answer"
  :to_vouch     => "Entries to vouch for"
  :just_vouched => "You vouched for these in the last day"
}

view InboxScreen() at "/inbox" in Shell {
  live items = await Server.inbox.list()
  live payouts = await Server.inbox.payouts_to_confirm()
  live context = await Server.workspace.context()

  <title>"Inbox"</title>
  <header>
    <hgroup><h1>"Inbox"</h1><p>"What the other founders need from you."</p></hgroup>
  </header>
  if @payouts.is_empty() and @items.all(item => item.tray is :just_vouched) {
    <p class="empty"><Icon name={icons.check_check}/>"Nothing is waiting for you."</p>
  }
  if not @payouts.is_empty() {
    <div class="card">
      <h2>"Payouts to confirm"</h2>
      <ul class="list" tabindex="-1">
        for item in @payouts key item.summary.id {
          <PayoutRow payout={item.summary} twin={item.twin} currency={@context.company.currency}>
            <PayoutButtons payout={item.summary} twin={item.twin}/>
          </PayoutRow>
        }
      </ul>
    </div>
  }
  for tray in Tray.all if @items.any(item => item.tray == tray) {
    <div class="card" data-tray={tray.name}>
      <h2>{heading(tray)}</h2>
      <ul class="list" tabindex="-1">
        for item in @items if item.tray == tray key item.entry.version.id {
          <InboxRow entry={item.entry} currency={@context.company.currency}/>
        }
      </ul>
    </div>
  }
}

view InboxRow(entry: EntryDetails, currency: Currency) {
  live logged = entry.contribution

  <li class="item">
    <span class="tile"><Icon name={wording.icon(@logged.kind)}/></span>
    <div class="about">
      <a href="/entries/{entry.version.id}">{@logged.description}</a>
      <small>"{entry.founder} · {wording.summary(@logged, currency)}"</small>
      if entry.proposal is some(proposed) {
        paid = wording.amount(@logged.kind, proposed.payment.amount, currency)
        <p>
          "{proposed.recorded_by} says that {paid} was repaid on {locale.date(proposed.payment.day)}."
        </p>
      } else if entry.question is some(question) {
        <p class="notes">"{question.by} asks: “{question.text}”"</p>
      } else if not @logged.notes.is_blank() {
        <p class="notes">{@logged.notes}</p>
      }
      if entry.receipt is some(receipt) {
        <p><ReceiptLink id={entry.version.id} name={receipt.name}/></p>
      }
      if entry.twin is some(twin) { <EntryCopyWarning twin={twin}/> }
      if entry.proposal_twin is some(twin) { <PaymentCopyWarning twin={twin}/> }
    </div>
    if entry.proposal is some(proposed) {
      <b class="number">"−{wording.points(proposed.points)} points"</b>
      <ProposalButtons entry={entry} proposed={proposed}/>
    } else {
      <b class="number">"{wording.points(entry.worth)} points"</b>
      <ReviewButtons entry={entry}/>
    }
  </li>
}
