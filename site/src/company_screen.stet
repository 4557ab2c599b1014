// The company's details, for the lead founder.
import editing { Draft }
import widgets/toasts
import ../../share/company { Currency }
import ../../src/workspace
import ./layout { Field, Shell }

view CompanyScreen() at "/company" in Shell {
  live context = await Server.workspace.context()
  live time_zones = await Server.workspace.time_zones()
  var draft = Draft.of(@context.company)

  <title>"Company details"</title>
  <header><h1>"Company details"</h1></header>
  <form
    class="card measure"
    edits={edit @draft}
    key={1}
    on.submit={
      await Server.workspace.save(form)
      toasts.show("The company's details are saved.", kind: :success)
    }
  >
    <Field label="Company name" value={edit @draft.name} required/>
    <label>
      "Currency"
      <select value={edit @draft.currency}>
        for currency in Currency.all { <option value={currency.name}>{currency.code}</option> }
      </select>
    </label>
    <label>
      "Time zone"
      <select value={edit @draft.time_zone}>
        for zone in @time_zones { <option value={zone}>{zone}</option> }
      </select>
    </label>
    <footer><button class="primary">"Save"</button></footer>
  </form>
}
