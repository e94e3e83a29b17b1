// The dialogs that add a section and edit one.
import editing { Draft }
import text_search
import widgets/combobox { MultiSelect, Option }
import widgets/dialog { Dialog }
import ../../share/names { with_address }
import ../../src/account
import ../../src/sections { Dancer, SectionDetails, SectionInfo }
import ./layout { Field }
import ./namesakes { labels_for }

pub view NewSectionDialog(piece_id: Str, on.close) {
  var draft = Draft<SectionDetails>.blank()

  <Dialog aria-label="Add a section" on.close={on.close()}>
    <form
      edits={edit @draft}
      key="new"
      on.submit={
        _ = await Server.sections.add(piece_id, form)
        on.close()
      }
    >
      <h2>"Add a section"</h2>
      <SectionFields piece_id={piece_id} section={edit @draft}/>
      <footer>
        <button type="button" on.click={on.close()}>"Cancel"</button>
        <button class="primary">"Add the section"</button>
      </footer>
    </form>
  </Dialog>
}

pub view EditSectionDialog(piece_id: Str, section: SectionInfo, on.close) {
  var draft = Draft.of(section.details)

  <Dialog aria-label="Edit the section" on.close={on.close()}>
    <form
      edits={edit @draft}
      key={section.id}
      on.submit={
        await Server.sections.update(section.id, form)
        on.close()
      }
    >
      <h2>"Edit the section"</h2>
      <SectionFields piece_id={piece_id} section={edit @draft}/>
      <footer>
        <button type="button" on.click={on.close()}>"Cancel"</button>
        <button class="primary">"Save"</button>
      </footer>
    </form>
  </Dialog>
}

view SectionFields(piece_id: Str, edit section: Draft<SectionDetails>) {
  live roster = Server.sections.roster(piece_id)

  // Only the cast has boxes to tick, so nobody else can keep a star. A save from another tab can
  // change either list, and the two are merged apart.
  task keep_stars_in_cast {
    restart on @section.dancers, @section.essential

    cast = @section.dancers.map(id => Text(id.text()))
    @section.essential.retain(id => cast.has(id.text()))
  }

  <div class="pair">
    <Field label="Title" value={edit @section.title} required autofocus/>
    <Field
      label="Minutes each dancer needs"
      inputmode="numeric"
      value={edit @section.minutes_needed}
      required
    />
  </div>
  if @roster is some(roster) { <CastFields roster={roster} section={edit @section}/> }
}

view CastFields(roster: [Dancer], edit section: Draft<SectionDetails>) {
  var search = ""
  live offered = roster
    .filter(dancer => not dancer.has_left)
    .map(dancer => Option { value: dancer.id, label: with_address(dancer.name, dancer.address) })
    .filter(option => text_search.contains(option.label, @search))
  live me = Server.account.me()
  live is_demoted = @me?.is_choreographer == false
  live chosen = @section.dancers.map(id => Text(id.text()))
  live labels = labels_for(@chosen)

  // A demotion can take someone off the roster who was already chosen. They're still shown, so that
  // they can be removed.
  live cast = @chosen.map(id => {
    name = roster.first_where(it => it.id == id)?.name else "Someone outside this piece"
    Option { value: id, label: @labels.label(id, name) }
  })

  fn set_cast(options: [Option]) {
    @section.dancers.clear()
    for option in options { @section.dancers.push(Draft.of(option.value)) }
  }

  <div class="field">
    <label for="cast">"Who dances in it"</label>
    <MultiSelect
      id="cast"
      placeholder={if @is_demoted { "Type a name" } else { "Type a name or an address" }}
      no_options={
        if @is_demoted {
          "Nobody else in this piece has that name."
        } else {
          "Nobody else has that name or address. Invite them from People."
        }
      }
      chosen={@cast}
      options={@offered}
      on.search={@search = value}
      on.change={set_cast(value)}
    />
  </div>
  if not @cast.is_empty() {
    <fieldset class="ticks">
      <legend>"Who is essential"</legend>
      for option in @cast key option.value {
        <label>
          <input
            type="checkbox"
            aria-label="{option.label} is essential"
            value={option.value}
            checked={edit @section.essential}
          />
          {option.label}
        </label>
      }
    </fieldset>
  }
}
