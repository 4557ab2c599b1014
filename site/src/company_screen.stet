// The company's details, for the lead founder.
import editing { Draft }
import text_search
import widgets/combobox
import widgets/toasts
import ../../share/company { Currency }
import ../../src/workspace
import ./layout { Field, Shell }

view CompanyScreen() at "/company" in Shell {
  live context = await Server.workspace.context()
  live time_zones = await Server.workspace.time_zones()
  var draft = Draft.of(@context.company)
  var search = ""
  live matching_zones =
    @time_zones.filter(zone => text_search.contains(zone_option(zone).label, @search))

  <title>"Company details"</title>
  <header><h1>"Company details"</h1></header>
  <form
    class="card measure"
    edits={edit @draft}
    key={1}
    on.submit={
      await Server.workspace.save(form)
      toasts.show("The company's details are saved.", kind: :success)
    }
  >
    <Field label="Company name" value={edit @draft.name} required/>
    <label>
      "Currency"
      <select value={edit @draft.currency}>
        for currency in Currency.all { <option value={currency.name}>{currency.code}</option> }
      </select>
    </label>
    <label>
      "Time zone"
      <combobox.SelectField
        value={edit @draft.time_zone}
        options={@matching_zones.map(zone_option)}
        saved={zone_option(@context.company.time_zone)}
        on.search={@search = value}
        required
      />
      <small>"It decides when a day begins. Search by the nearest large city."</small>
    </label>
    <footer><button class="primary">"Save"</button></footer>
  </form>
}

fn zone_option(zone: Text) -> combobox.Option {
  combobox.Option { value: zone, label: zone.replace("_", " ") }
}
