// The screen that previews a payout, and records it.
import calls
import icons { Icon }
import locale
import router
import ../../share/company { Currency }
import ../../share/rates { Kind }
import ../../src/ownership { Standing }
import ../../src/payout { Order, Terms }
import ../../src/payouts { Preview }
import ../../src/workspace { Context }
import ./copy_warnings { PaymentCopyWarning }
import ./layout { Field, Shell }
import ./payout_views { Parts }
import ./split_views { SplitChange }
import ./wording

view PayScreen() at "/pay" in Shell {
  live context = await Server.workspace.context()
  live founders = await Server.ownership.standings()

  // This is cleared by any typing, so the form never says one thing while another is recorded.
  var previewed: Terms? = none

  fn show(terms: Terms) { @previewed = terms }

  <title>"Record a payout"</title>
  <header>
    <hgroup>
      <h1>"Record a payout"</h1>
      <p>"One repayment, spread over one person's entries of one kind."</p>
    </hgroup>
  </header>
  if @context.my_role is :observer {
    <p class="empty">"Only a founder can record a payout."</p>
  } else if @founders.is_empty() {
    <p class="empty">"Nothing has been logged yet, so there's nothing to pay back."</p>
  } else {
    <form class="card" on.submit={show(form)} on.input={@previewed = none}>
      <TermsFields founders={@founders} context={@context}/>
      <footer><button class.primary={@previewed is none}>"Preview"</button></footer>
    </form>
    if @previewed is some(terms) {
      <LatestPreview terms={terms} founders={@founders} currency={@context.company.currency}/>
    }
  }
}

view TermsFields(founders: List<Standing>, context: Context) {
  var kind = Kind.spending

  <div class="fields">
    <label>
      "Person paid"
      <select name="founder_id" required>
        <option value="">"Choose…"</option>
        for founder in founders { <option value={founder.id}>{founder.name}</option> }
      </select>
    </label>
    <label>
      "Kind"
      <select name="kind" value={edit @kind}>
        for choice in Kind.all {
          <option value={choice.name}>{wording.kind(choice)}</option>
        }
      </select>
    </label>
    <Field
      label={wording.repaid_label(@kind, context.company.currency)}
      name="total"
      inputmode="decimal"
      required
    />
    <Field label="Paid on" name="day" type="date" value="{context.today}" required/>
    <label>
      "Order"
      <select name="order" value="oldest_first">
        for choice in Order.all {
          <option value={choice.name}>{wording.order(choice)}</option>
        }
      </select>
    </label>
  </div>
  <Field label="Note (optional)" name="note" placeholder="Bank transfer, from the grant"/>
}

// This follows the ledger, so it has the new preview if the entries change.
view LatestPreview(terms: Terms, founders: List<Standing>, currency: Currency) {
  live latest = Server.payouts.preview(terms)

  match @latest {
    some(:fits(preview)) => <PreviewCard preview={preview} founders={founders} currency={currency}/>
    some(:refused(reason)) => <p class="alert danger" role="alert" tabindex="-1" autofocus>
      {reason}
    </p>
    none => if @latest.failure is some(error) {
      <p class="alert danger" role="alert">{error.message}</p>
    }
  }
}

view PreviewCard(preview: Preview, founders: List<Standing>, currency: Currency) {
  live decision = calls.deciding_on(preview.plan)
  live terms = preview.plan.terms

  <div class="card stack preview">
    <hgroup>
      // On a phone this is below the form, so the focus brings it into view.
      <h2 tabindex="-1" autofocus>"Preview"</h2>
      <p>
        {wording.payout_summary(@terms.kind, @terms.total, preview.parts.size, currency)}
        " · paid on {locale.date(@terms.day)}"
      </p>
    </hgroup>
    if preview.twin is some(twin) { <PaymentCopyWarning twin={twin}/> }
    <dl class="stats">
      <div>
        <dt>"{wording.order(@terms.order)} removes"</dt>
        <dd>{wording.points(preview.points)}</dd>
        <dd class="muted">"points"</dd>
      </div>
      <div>
        <dt>"{wording.order(preview.other_order)} would remove"</dt>
        <dd>{wording.points(preview.points_in_other_order)}</dd>
        <dd class="muted">"points"</dd>
      </div>
    </dl>
    <SplitChange founders={founders} founder_id={@terms.founder_id} by={-preview.points}/>
    <p class="passed-over">{passed_over(preview)}</p>
    <Parts parts={preview.parts} kind={@terms.kind} currency={currency}/>
    <p class="muted">"No points move until it's recorded, and a second person has confirmed it."</p>
    <div>
      <button
        class="primary"
        on.click={
          id = await Server.payouts.record(@decision.seen)
          router.push("/payouts/{id}")
        }
      >
        <Icon name={icons.hand_coins}/>
        "Record this payout"
      </button>
    </div>
  </div>
}

fn passed_over(preview: Preview) -> Text {
  count = preview.waiting + preview.too_recent
  if count == 0 { return "No entry is passed over." }
  var reasons = List<Text>()
  if preview.waiting > 0 {
    reasons.push("{preview.waiting.with_commas()} with a repayment waiting")
  }

  if preview.too_recent > 0 {
    reasons.push("{preview.too_recent.with_commas()} whose last day is after the day paid")
  }

  "{count.with_noun("entry is", "entries are")} passed over: {reasons.join(", and ")}."
}
