// The director's settings.
import editing { Draft }
import text_search
import widgets/combobox { Option, SelectField }
import widgets/toasts
import ../../src/company { CompanyDetails }
import ./layout { Field }

pub view CompanyForm(saved: CompanyDetails) {
  var draft = Draft.of(saved)
  var search = ""
  live zones = Server.company.zones()
  live options = (@zones else [])
    .map(name => zone_option(name))
    .filter(zone => text_search.contains(zone.label, @search))

  <form
    class="card"
    edits={edit @draft}
    key="company"
    on.submit={
      await Server.company.update(form)
      toasts.show("Saved.", kind: :success)
    }
  >
    <h2>"The company"</h2>
    <Field label="Company name" value={edit @draft.name} required/>
    <div class="field">
      <label for="zone">"Time zone"</label>
      <SelectField
        id="zone"
        placeholder="Search for a city"
        value={edit @draft.zone}
        options={@options}
        saved={saved.zone.map(name => zone_option(name))}
        on.search={@search = value}
      />
      <small class="muted">"This decides when a rehearsal has begun. It doesn't move any."</small>
    </div>
    <footer><button>"Save company"</button></footer>
  </form>
}

fn zone_option(name: Str) -> Option { Option { value: name, label: name.replace("_", " ") } }
