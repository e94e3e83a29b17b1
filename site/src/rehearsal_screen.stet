// One rehearsal: when and where it is, who is called, and who came.
import editing { Draft }
import icons { Icon }
import widgets/dialog { Dialog }
import ../../src/account
import ../../src/attendance
import ../../src/booking
import ../../src/rehearsals { RehearsalInfo }
import ./attendance_form { AttendanceForm }
import ./call_editor { CallEditor }
import ./layout { Field, Shell }
import ./parts { DancerChip, StatusBadge, conflict_warning }
import ./wording

view RehearsalScreen(id: Text) at "/rehearsals/{id}" in Shell {
  live rehearsal = await Server.rehearsals.one(id)
  live me = await Server.account.me()

  <title>"{@rehearsal.section} rehearsal"</title>
  <header>
    <hgroup>
      <h1>{@rehearsal.section}</h1>
      <p>
        if @rehearsal.piece_id is some(piece_id) {
          <a href="/pieces/{piece_id}">{@rehearsal.piece}</a>
        } else {
          {@rehearsal.piece}
        }
        ", with {@rehearsal.leader}"
      </p>
    </hgroup>
    if @rehearsal.is_mine and @rehearsal.status is not :held | :canceled {
      <Changes rehearsal={@rehearsal}/>
    }
  </header>
  <p class="row facts">
    <span class="row">
      <Icon name={icons.calendar}/>{wording.day_and_hours(@rehearsal.slot, @me.now.day)}
    </span>
    if not @rehearsal.notice.place.is_blank() {
      <span class="row"><Icon name={icons.map_pin}/>{@rehearsal.notice.place}</span>
    }
    <StatusBadge status={@rehearsal.status}/>
  </p>
  if not @rehearsal.notice.note.is_blank() {
    <blockquote class="note">{@rehearsal.notice.note}</blockquote>
  }
  if @rehearsal.is_mine and @rehearsal.status is :upcoming {
    <CallEditor rehearsal={@rehearsal}/>
    return
  }
  if conflict_warning(@rehearsal) is some(warning) { <p class="alert warning">{warning}</p> }
  if @rehearsal.status is :under_way | :held and not @rehearsal.has_ended {
    <p class="alert">"This rehearsal's minutes will count when it ends."</p>
  }
  if @rehearsal.is_mine and @rehearsal.status is not :upcoming | :canceled {
    <Attendance rehearsal={@rehearsal}/>
  } else {
    <CallList rehearsal={@rehearsal}/>
  }
}

view Attendance(rehearsal: RehearsalInfo) {
  live sheet = Server.attendance.sheet(rehearsal.id)

  if @sheet is some(sheet) { <AttendanceForm rehearsal={rehearsal} sheet={sheet}/> }
}

view CallList(rehearsal: RehearsalInfo) {
  if rehearsal.status is :held and rehearsal.has_ended {
    if rehearsal.own_minutes > 0 {
      <p class="alert success">"You were there for {wording.minutes(rehearsal.own_minutes)}."</p>
    } else if rehearsal.is_called {
      <p class="alert warning">"You missed this one."</p>
    }
  }
  <section>
    <h2>"Called"</h2>
    <div class="chips called">
      for member in rehearsal.called { <DancerChip member={member}/> }
    </div>
  </section>
}

view Changes(rehearsal: RehearsalInfo) {
  var is_editing = false

  action cancel() {
    skip if running

    if await dialog.confirm(
      "Cancel this rehearsal?",
      detail: "Its dancers will see that it's off, and others can call them for that time.",
      accept: "Cancel it",
      decline: "Keep it",
      is_destructive: true,
    ) {
      await Server.booking.cancel(rehearsal.id)
    }
  }

  <div class="row">
    <button on.click={@is_editing = true}>"Edit place and note"</button>
    <button class="ghost" on.click={cancel()}>"Cancel rehearsal"</button>
  </div>
  if @is_editing {
    <NoticeDialog rehearsal={rehearsal} on.close={@is_editing = false}/>
  }
}

view NoticeDialog(rehearsal: RehearsalInfo, on.close) {
  var draft = Draft.of(rehearsal.notice)

  <Dialog aria-label="Place and note" on.close={on.close()}>
    <form
      edits={edit @draft}
      key={rehearsal.id}
      on.submit={
        await Server.booking.update_notice(rehearsal.id, form)
        on.close()
      }
    >
      <h2>"Place and note"</h2>
      <Field label="Place" value={edit @draft.place}/>
      <label>"Note for the dancers" <textarea value={edit @draft.note}></textarea></label>
      <footer>
        <button type="button" on.click={on.close()}>"Cancel"</button>
        <button class="primary">"Save"</button>
      </footer>
    </form>
  </Dialog>
}
