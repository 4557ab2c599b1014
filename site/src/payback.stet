// What being paid back for an entry would do to the split, and the form that records a repayment.
import calls
import icons { Icon }
import widgets/dialog
import ../../share/company { Currency }
import ../../share/contribution { Amount, Payment }
import ../../share/preview
import ../../share/rates { Hundredths }
import ../../src/entries { EntryDetails, PaymentDetails }
import ../../src/ownership { Standing }
import ../../src/repayments
import ../../src/workspace { Context }
import ./copy_warnings { PaymentCopyWarning }
import ./layout { Field }
import ./repayment_views { PaymentText }
import ./settling { ProposalButtons }
import ./split_views { SplitChange }
import ./wording

pub view Payback(entry: EntryDetails, founders: List<Standing>, context: Context) {
  var chosen: Hundredths? = entry.left
  var is_recording = false
  live currency = context.company.currency
  live effect = preview.of(@chosen else 0, entry.contribution.amount, entry.left, entry.rate)

  <div class="card stack payback">
    <hgroup>
      <h2>"What if this were paid back?"</h2>
      <p>"Try any amount. Nothing changes until a repayment is recorded and confirmed."</p>
    </hgroup>
    <AmountPicker chosen={edit @chosen} entry={entry} currency={@currency}/>
    <p class="effect" role="status">
      if @effect is some(effect) {
        "That's {wording.percent(effect.fraction)} of the entry, so it would remove {wording.points(effect.removed)} of its {wording.points(entry.worth)} points."
      } else {
        "Choose an amount up to the {wording.amount(entry.contribution.kind, entry.left, @currency)} that's left."
      }
    </p>
    <SplitChange founders={founders} founder_id={entry.founder_id} by={-(@effect?.removed else 0)}/>
    if entry.allowed.has(:record_repayment) {
      <div>
        <button disabled={@effect is none} on.click={@is_recording = true}>
          <Icon name={icons.hand_coins}/>
          "Record this repayment"
        </button>
      </div>
    }
  </div>
  if @is_recording and @effect?.amount is some(paid) {
    <RecordDialog entry={entry} amount={paid} context={context} on.close={@is_recording = false}/>
  }
}

view AmountPicker(edit chosen: Hundredths?, entry: EntryDetails, currency: Currency) {
  live percent = 100 * (@chosen?.units else 0).clamp(0, entry.left.units) / max(1, entry.left.units)

  <div class="picker">
    <label>
      {wording.repaid_label(entry.contribution.kind, currency)}
      <input inputmode="decimal" value={edit @chosen}/>
    </label>
    <input
      type="range"
      aria-label="Percent of what's left"
      min="0"
      max="100"
      value={@percent}
      on.input={@chosen = Hundredths.units((entry.left.units * value).ceil_div(100))}
    />
  </div>
}

view RecordDialog(entry: EntryDetails, amount: Amount, context: Context, on.close) {
  live decision = calls.deciding_on(entry.version)

  <dialog.AlertDialog aria-label="Record a repayment" on.close={on.close()}>
    <form on.submit={await Server.repayments.record(@decision.seen, form)}>
      <h2>"Record a repayment"</h2>
      <p class="muted">
        "It takes {entry.founder} and one other founder to agree that this was paid."
      </p>
      <div class="fields">
        <Field
          label={wording.repaid_label(entry.contribution.kind, context.company.currency)}
          name="amount"
          value="{amount}"
          readonly
        />
        <Field label="Paid on" name="day" type="date" value="{context.today}" required/>
      </div>
      <Field label="Note (optional)" name="note" placeholder="Bank transfer, from the grant"/>
      <footer>
        <button type="button" on.click={on.close()}>"Cancel"</button>
        <button class="primary">"Record it"</button>
      </footer>
    </form>
  </dialog.AlertDialog>
}

// Takes the preview's place while a repayment is waiting.
pub view Proposed(
  entry: EntryDetails,
  proposed: PaymentDetails,
  founders: List<Standing>,
  currency: Currency,
) {
  <div class="card stack payback">
    <hgroup>
      <h2>"A repayment is waiting"</h2>
      <p class="effect">
        "Once it's confirmed, it removes {wording.points(proposed.points)} points."
      </p>
    </hgroup>
    if entry.proposal_twin is some(twin) { <PaymentCopyWarning twin={twin}/> }
    <ul class="list"><li><PaymentText entry={entry} paid={proposed} currency={currency}/></li></ul>
    <SplitChange founders={founders} founder_id={entry.founder_id} by={-proposed.points}/>
    if proposed.payout_id is some(id) {
      <div><a class="button" href="/payouts/{id}">"See the whole payout"</a></div>
    } else {
      <ProposalButtons entry={entry} proposed={proposed}/>
    }
  </div>
}
