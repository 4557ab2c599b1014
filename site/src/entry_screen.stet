// One entry: what it was, what it's worth, and what can be done about it.
import calls
import icons { Icon }
import locale
import router
import widgets/dialog
import widgets/toasts
import ../../share/company { Currency }
import ../../src/entries { EntryDetails }
import ../../src/history
import ../../src/ownership { Standing }
import ../../src/workspace
import ./copy_warnings { EntryCopyWarning }
import ./history_views { History }
import ./layout { Shell }
import ./payback { Payback, Proposed }
import ./receipt_views { Receipt }
import ./repayment_views { Repayments }
import ./review { Review }
import ./split_views { SplitChange }
import ./wording

view EntryScreen(id: Text) at "/entries/{id}" in Shell {
  live entry = await Server.entries.one(id)
  live context = await Server.workspace.context()
  live founders = await Server.ownership.standings()
  live happenings = await Server.history.of_entry(id)
  live logged = @entry.contribution
  live currency = @context.company.currency

  <title>{@logged.description}</title>
  <header>
    <hgroup>
      <h1>{@logged.description}</h1>
      <p>"{@entry.founder} · {wording.days(@logged.day, @logged.last_day())}"</p>
    </hgroup>
    <OwnerButtons entry={@entry}/>
  </header>
  if @entry.twin is some(twin) { <EntryCopyWarning twin={twin}/> }
  <Review entry={@entry}/>
  <Figures entry={@entry} currency={@currency}/>
  <div class="columns">
    if @entry.vouch is none {
      <IfVouched entry={@entry} founders={@founders}/>
    } else if @entry.proposal is some(proposed) {
      <Proposed entry={@entry} proposed={proposed} founders={@founders} currency={@currency}/>
    } else if @entry.left > 0 {
      <Payback key={@entry.left} entry={@entry} founders={@founders} context={@context}/>
    }
    <div class="stack">
      if not @logged.notes.is_blank() {
        <div class="card stack"><h2>"Notes"</h2><p class="notes">{@logged.notes}</p></div>
      }
      if @entry.receipt is not none or @entry.allowed.has(:attach) {
        <div class="card stack"><h2>"Receipt"</h2><Receipt entry={@entry}/></div>
      }
      if not @entry.repayments.is_empty() {
        <div class="card">
          <h2>"Repayments"</h2><Repayments entry={@entry} currency={@currency}/>
        </div>
      }
      <div class="card">
        <h2>"History"</h2><History happenings={@happenings}/>
      </div>
    </div>
  </div>
}

view IfVouched(entry: EntryDetails, founders: List<Standing>) {
  <div class="card stack">
    <h2>"If this is vouched for"</h2>
    <SplitChange founders={founders} founder_id={entry.founder_id} by={entry.worth}/>
  </div>
}

view Figures(entry: EntryDetails, currency: Currency) {
  live kind = entry.contribution.kind

  <dl class="stats">
    <div>
      <dt>{wording.kind(@kind)}</dt>
      <dd>{wording.amount(@kind, entry.contribution.amount, currency)}</dd>
    </div>
    <div>
      <dt>"Rate in {entry.period}"</dt>
      <dd>"× {locale.number(entry.rate)}"</dd>
      <dd class="muted">"points for {wording.unit(@kind, currency)}"</dd>
    </div>
    <div><dt>"Worth"</dt><dd>{wording.points(entry.worth)}</dd><dd class="muted">"points"</dd></div>
    <div>
      <dt>"Counting now"</dt>
      <dd class="points">{wording.points(entry.points)}</dd>
      <dd class="muted">"points"</dd>
    </div>
  </dl>
}

view OwnerButtons(entry: EntryDetails) {
  live decision = calls.deciding_on(entry.version)

  action delete() {
    skip if running

    question: Text = "Delete “{entry.contribution.description}”?"
    if await dialog.confirm(
      question,
      detail: "Any points that it has earned go with it.",
      accept: "Delete it",
      is_destructive: true,
    ) {
      await Server.entries.delete(@decision.seen)
      router.replace("/entries")
      toasts.show("The entry is deleted.")
    }
  }

  if entry.allowed.has(:change) {
    <div class="row">
      <a class="button ghost" href="/entries/{entry.version.id}/edit">
        <Icon name={icons.pencil}/>"Edit"
      </a>
      <button class="ghost" on.click={delete()}><Icon name={icons.trash_2}/>"Delete"</button>
      <a class="button" href="/log"><Icon name={icons.plus}/>"Log another"</a>
    </div>
  }
}
