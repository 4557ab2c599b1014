// The lead founder's dialogs for adding a period, changing one and correcting one.
import editing { Draft }
import locale
import widgets/dialog
import ../../share/rates { Kind, Period, Rates }
import ../../src/periods
import ../../src/workspace { Context }
import ./layout { Field }
import ./wording

// An hour counts as much as $25 of cash, and cash twice as much as rent that was never charged.
const suggested_rates = Rates { hours: 100, spending: 4, equipment: 2 }

pub view NewPeriodDialog(latest: Period?, context: Context, on.close) {
  var draft =
    Draft<Period>.blank().preset((edit new) => new.rates.set(latest?.rates else suggested_rates))

  <dialog.AlertDialog aria-label="New period" on.close={on.close()}>
    <form
      edits={edit @draft}
      key={1}
      on.submit={
        await Server.periods.add(form)
        on.close()
      }
    >
      <h2>"New period"</h2>
      <p class="muted">
        if latest is some(period) {
          "These are the rates of “{period.name}”. For a later period, lower at least one."
        } else {
          "Start on the day that anyone first put something in. The rates are a suggestion, and later periods can only lower them."
        }
      </p>
      <PeriodFields period={edit @draft} context={context}/>
      <SaveOrCancel on.cancel={on.close()}/>
    </form>
  </dialog.AlertDialog>
}

pub view PeriodEditor(period: Period, context: Context, on.close) {
  var draft = Draft.of(period)

  <dialog.AlertDialog aria-label="Edit {period.name}" on.close={on.close()}>
    <form
      edits={edit @draft}
      key={period.starts}
      on.submit={
        await Server.periods.change(period.starts, form)
        on.close()
      }
    >
      <h2>"Edit {period.name}"</h2>
      <PeriodFields period={edit @draft} context={context}/>
      <SaveOrCancel on.cancel={on.close()}/>
    </form>
  </dialog.AlertDialog>
}

// Only the rates for `kinds` can be raised.
pub view CorrectionDialog(period: Period, kinds: List<Kind>, context: Context, on.close) {
  var draft = Draft.of(period)

  <dialog.AlertDialog aria-label="Correct {period.name}" on.close={on.close()}>
    <form
      edits={edit @draft}
      key={period.starts}
      on.submit={
        await Server.periods.change(period.starts, form)
        on.close()
      }
    >
      <h2>"Correct {period.name}"</h2>
      <p class="muted">
        "You can raise a rate until something of its kind is logged in this period. It then holds from {locale.date(period.starts)}, and can't be lowered again."
      </p>
      <RateFields period={edit @draft} kinds={kinds} context={context}/>
      <SaveOrCancel on.cancel={on.close()}/>
    </form>
  </dialog.AlertDialog>
}

view PeriodFields(edit period: Draft<Period>, context: Context) {
  <div class="fields">
    <Field label="Name" value={edit @period.name} placeholder="Garage, Prototype…" required/>
    <Field label="First day" type="date" value={edit @period.starts} required/>
  </div>
  <RateFields period={edit @period} kinds={Kind.all} context={context}/>
}

// A rate that isn't for one of `kinds` is shown, but can't be changed.
view RateFields(edit period: Draft<Period>, kinds: List<Kind>, context: Context) {
  live currency = context.company.currency

  <Field
    label="Points for {wording.unit(:hours, @currency)}"
    inputmode="decimal"
    value={edit @period.rates.hours}
    disabled={not kinds.has(:hours)}
    required
  />
  <Field
    label="Points for {wording.unit(:spending, @currency)}"
    inputmode="decimal"
    value={edit @period.rates.spending}
    disabled={not kinds.has(:spending)}
    required
  />
  <Field
    label="Points for {wording.unit(:equipment, @currency)}"
    inputmode="decimal"
    value={edit @period.rates.equipment}
    disabled={not kinds.has(:equipment)}
    required
  />
}

view SaveOrCancel(on.cancel) {
  <footer>
    <button type="button" on.click={on.cancel()}>"Cancel"</button>
    <button class="primary">"Save"</button>
  </footer>
}
