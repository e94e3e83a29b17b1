// The dialogs that add a busy time and edit one.
import editing { Draft }
import locale
import widgets/dialog { Dialog }
import ../../share/times { Slot, clock_at }
import ../../src/busy { BusyDetails, BusyEntry }
import ./layout { Field }

pub view NewBusyDialog(slot: Slot, on.close) {
  var draft = Draft<BusyDetails>.blank().preset((edit new) => new.set(suggested_for(slot)))

  <Dialog aria-label="Add a busy time" on.close={on.close()}>
    <form
      edits={edit @draft}
      key="new"
      on.submit={
        await Server.busy.add(form)
        on.close()
      }
    >
      <h2>"Add a busy time"</h2>
      <BusyFields details={edit @draft}/>
      <footer>
        <button type="button" on.click={on.close()}>"Cancel"</button>
        <button class="primary">"Save"</button>
      </footer>
    </form>
  </Dialog>
}

fn suggested_for(slot: Slot) -> BusyDetails {
  BusyDetails {
    reason: "",
    is_weekly: false,
    weekdays: [slot.day.weekday()],
    first_day: slot.day,
    last_day: none,
    is_all_day: false,
    from: clock_at(slot.span.from),
    to: clock_at(slot.span.to),
  }
}

pub view EditBusyDialog(entry: BusyEntry, on.close) {
  var draft = Draft.of(entry.details)

  <Dialog aria-label="Edit the busy time" on.close={on.close()}>
    <form
      edits={edit @draft}
      key={entry.id}
      on.submit={
        await Server.busy.update(entry.id, form)
        on.close()
      }
    >
      <h2>"Edit the busy time"</h2>
      <BusyFields details={edit @draft}/>
      <footer>
        <button type="button" on.click={on.close()}>"Cancel"</button>
        <button class="primary">"Save"</button>
      </footer>
    </form>
  </Dialog>
}

view BusyFields(edit details: Draft<BusyDetails>) {
  // A blank time would stop the form, even once its field is hidden.
  fn fill_blank_times() {
    if @details.from.value() is none { @details.from.set(clock_at(0)) }
    if @details.to.value() is none { @details.to.set(clock_at(0)) }
  }

  <Field
    label="What is it?"
    placeholder="Only you see this"
    value={edit @details.reason}
    autofocus
  />
  <div class="ticks">
    <label>
      <input type="checkbox" role="switch" checked={edit @details.is_weekly}/> "Every week"
    </label>
    <label>
      <input
        type="checkbox"
        role="switch"
        checked={edit @details.is_all_day}
        on.change={fill_blank_times()}
      />
      "All day"
    </label>
  </div>
  if @details.is_weekly.value() == true {
    <fieldset class="ticks">
      <legend>"On"</legend>
      for weekday in 1..=7 {
        <label>
          <input type="checkbox" value={weekday} checked={edit @details.weekdays}/> {
            locale.weekday_name(weekday, short: true)
          }
        </label>
      }
    </fieldset>
  }
  if @details.is_all_day.value() != true {
    <div class="pair">
      <Field label="From" type="time" value={edit @details.from} required/>
      <Field label="To" type="time" value={edit @details.to} required/>
    </div>
  }
  <div class="pair">
    <Field label="First day" type="date" value={edit @details.first_day} required/>
    <Field label="Last day (optional)" type="date" value={edit @details.last_day}/>
  </div>
}
