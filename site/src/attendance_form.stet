// The sheet on which a choreographer ticks who came.
import editing { Draft }
import widgets/toasts
import ../../src/attendance { Mark }
import ../../src/rehearsals { RehearsalInfo }
import ./namesakes { labels_for }

pub view AttendanceForm(rehearsal: RehearsalInfo, sheet: List<Mark>) {
  var draft = Draft.of(sheet)
  live called_ids = rehearsal.called.map(member => member.id)
  live labels = labels_for(sheet.map(it => it.dancer_id))

  fn tick_everyone_called() {
    for i in 0..@draft.size {
      if @called_ids.has(@draft[i].dancer_id.text()) { @draft[i].is_present.set(true) }
    }
  }

  <form
    class="card compact"
    edits={edit @draft}
    key={rehearsal.id}
    on.submit={
      await Server.attendance.record(rehearsal.id, form)
      toasts.show("Attendance saved.", kind: :success)
    }
  >
    <div class="row">
      <h2>"Who came?"</h2>
      <button type="button" class="small end" on.click={tick_everyone_called()}>
        "Tick everyone called"
      </button>
    </div>
    <ul class="list sheet">
      for i, mark in @draft {
        <MarkRow
          mark={edit @draft[i]}
          label={@labels.label(mark.dancer_id.text(), mark.name.text())}
          length={rehearsal.slot.span.length()}
          was_called={@called_ids.has(mark.dancer_id.text())}
        />
      }
    </ul>
    <p class="muted">"Lower the minutes for anyone who came late or left early."</p>
    <footer><button class="primary">"Save attendance"</button></footer>
  </form>
}

view MarkRow(edit mark: Draft<Mark>, label: Str, length: Int, was_called: Bool) {
  // Minutes that aren't a number would stop the form, even once their field is hidden.
  fn reset_unfit_minutes() {
    if @mark.minutes.value() is none { @mark.minutes.set(length) }
  }

  <li>
    <label>
      <input
        type="checkbox"
        aria-label="{label} came"
        checked={edit @mark.is_present}
        on.change={reset_unfit_minutes()}
      />
      <span>
        {label} if not was_called { <span class="muted">" (not called)"</span> }
      </span>
    </label>
    if @mark.is_present.value() == true {
      <span class="input">
        <input aria-label="Minutes for {label}" inputmode="numeric" value={edit @mark.minutes}/>
        <span>"min"</span>
      </span>
    }
  </li>
}
