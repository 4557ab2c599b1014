// The screens for logging an entry and for changing one.
import editing { Draft }
import icons { Icon }
import locale
import router
import ../../share/company { Currency }
import ../../share/contribution { Contribution }
import ../../share/rates { Kind, Period }
import ../../src/entries
import ../../src/periods
import ../../src/workspace { Context }
import ./layout { Field, Shell }
import ./wording

view LogScreen() at "/log" in Shell {
  live schedule = await Server.periods.list()
  live context = await Server.workspace.context()
  var draft = Draft<Contribution>.blank().preset((edit new) => new.day.set(@context.today))

  <title>"Log a contribution"</title>
  <header>
    <hgroup>
      <h1>"Log a contribution"</h1>
      <p>"It earns its points once another founder vouches for it."</p>
    </hgroup>
  </header>
  if @context.my_role is :observer {
    <p class="empty">"Only a founder can log a contribution."</p>
  } else if @schedule.is_empty() {
    <p class="empty">
      <span>"First the lead founder has to " <a href="/rates">"set the rates"</a> "."</span>
    </p>
  } else {
    <form
      class="card measure"
      edits={edit @draft}
      key={1}
      on.submit={
        id = await Server.entries.log(form)
        form.reset()
        router.push("/entries/{id}")
      }
    >
      <ContributionFields draft={edit @draft} schedule={@schedule} context={@context}/>
      <footer><button class="primary">"Log it"</button></footer>
    </form>
  }
}

view EditScreen(id: Text) at "/entries/{id}/edit" in Shell {
  live entry = await Server.entries.one(id)
  live schedule = await Server.periods.list()
  live context = await Server.workspace.context()
  var draft = Draft.of(@entry.contribution)

  <title>"Edit an entry"</title>
  <header><h1>"Edit an entry"</h1></header>
  <form
    class="card measure"
    edits={edit @draft}
    key={id}
    on.submit={
      await Server.entries.change(id, form)
      router.push("/entries/{id}")
    }
  >
    if not @entry.allowed.has(:change) {
      <p class="alert danger">
        "Only its own founder can change an entry, and not once it has a repayment."
      </p>
    } else if @entry.vouch is some(vouch) {
      <p class="alert warning">
        "{vouch.by} vouched for this as it stands. If you change it, it earns nothing until someone vouches again."
      </p>
    }
    <ContributionFields draft={edit @draft} schedule={@schedule} context={@context}/>
    <footer>
      <button class="primary">"Save"</button>
      <button type="button" on.click={router.push("/entries/{id}")}>"Cancel"</button>
    </footer>
  </form>
}

view ContributionFields(edit draft: Draft<Contribution>, schedule: List<Period>, context: Context) {
  live kind = @draft.kind.value() else :hours
  live currency = context.company.currency

  <fieldset class="kinds" aria-label="Kind of contribution">
    for choice in Kind.all {
      <label>
        <input type="radio" value={choice} checked={edit @draft.kind}/>
        <Icon name={wording.icon(choice)}/>
        {wording.kind(choice)}
      </label>
    }
  </fieldset>
  <Field
    label="What was it?"
    value={edit @draft.description}
    placeholder={example(@kind)}
    required
  />
  <div class="fields">
    <Field label="Date" type="date" value={edit @draft.day} required/>
    <Field label="Until (optional)" type="date" value={edit @draft.until}/>
  </div>
  <div>
    <Field
      label={amount_label(@kind, @currency)}
      inputmode="decimal"
      value={edit @draft.amount}
      required
    />
    <small class="muted">{amount_hint(@kind)}</small>
  </div>
  <label>
    "Notes (optional)"
    <textarea
      value={edit @draft.notes}
      placeholder="Anything that helps someone vouch for it"
    ></textarea>
  </label>
  if @draft.day.value() is some(day) and rates.period_on(schedule, day) is some(period) {
    rate = period.rates.of_kind(@kind)
    <p class="estimate">
      <span>
        "{period.name}: {locale.number(rate)} points for {wording.unit(@kind, @currency)}"
      </span>
      if @draft.amount.value() is some(amount) {
        <output>"{wording.points(contribution.points_for(amount, rate))} points"</output>
      }
    </p>
  }
}

table example(kind: Kind) -> Str {
  :hours     => "Tuned the receiver's gain stage"
  :spending  => "905 nm laser diodes, 20 pieces"
  :equipment => "My 2 GHz oscilloscope"
}

fn amount_label(kind: Kind, currency: Currency) -> Text {
  match kind {
    :hours => "Hours worked"
    :spending => "Amount spent ({currency.code})"
    :equipment => "Rental value ({currency.code})"
  }
}

table amount_hint(kind: Kind) -> Str {
  :hours     => "All of the unpaid hours on those days."
  :spending  => "What you paid from your own pocket."
  :equipment => "What renting it for all of those days would have cost."
}
