// Where a choreographer drafts the weeks up to a piece's show.
import locale
import time { Date }
import ../../share/times { coming_show }
import ../../src/account
import ../../src/pieces
import ../../src/schedule { Schedule }
import ./layout { Field, Shell }
import ./schedule_lines { ScheduleLines }

view ScheduleScreen(id: Text) at "/pieces/{id}/schedule" in Shell {
  live piece = await Server.pieces.one(id)
  live me = await Server.account.me()

  // This doesn't follow other people's changes, so what's booked is what was read.
  var drafted: Schedule? = none
  var draft_count = 0

  <title>"Draft a schedule"</title>
  <header>
    <hgroup>
      <h1>"Draft a schedule"</h1>
      <p>
        "For "
        <a href="/pieces/{id}">{@piece.details.title}</a>
        ". Nobody is called until you book it."
      </p>
    </hgroup>
  </header>
  if @piece.is_mine {
    <form
      id="outline"
      key={id}
      on.submit={
        @drafted = none
        @drafted = await Server.schedule.draft(id, form)
        @draft_count += 1
        Window.scroll_to("schedule")
      }
    >
      <OutlineFields
        today={@me.now.day}
        show_day={coming_show(@piece.details.show_day, @me.now.day)}
      />
      <footer><button class.primary={@drafted is none}>"Draft"</button></footer>
    </form>
    if @drafted is some(schedule) {
      <ScheduleLines key={@draft_count} piece_id={id} schedule={schedule} today={@me.now.day}/>
    }
  } else {
    <p class="empty">"Only this piece's choreographer can do that."</p>
  }
}

view OutlineFields(today: Date, show_day: Date?) {
  <div class="pair">
    <Field label="First day" name="first_day" type="date" value={today} required/>
    <Field label="Last day" name="last_day" type="date" value={show_day} required/>
  </div>
  <fieldset class="ticks">
    <legend>"On"</legend>
    for weekday in 1..=7 {
      <label>
        <input type="checkbox" name="weekdays" value={weekday}/> {locale.weekday_name(
          weekday,
          short: true,
        )}
      </label>
    }
  </fieldset>
  <div class="pair">
    <Field label="From" name="from" type="time" value="17:00" required/>
    <Field label="To" name="to" type="time" value="20:00" required/>
    <Field label="Minutes each" name="length" inputmode="numeric" value="60" required/>
    <Field label="Place" name="place" placeholder="Studio A"/>
  </div>
}
