// Where someone sees their week, and says when they're busy.
import calls
import icons { Icon }
import locale
import time { Date }
import widgets/toasts
import ../../share/times { Slot, Span }
import ../../src/account
import ../../src/busy { BusyDetails, BusyEntry }
import ../../src/week
import ./busy_forms { EditBusyDialog, NewBusyDialog }
import ./calendar { Calendar }
import ./layout { Shell }
import ./wording

const usual_hours: Span = Span { from: 9 * 60, to: 10 * 60 }

view WeekScreen(edit from: Date? = none) at "/week" in Shell {
  live me = await Server.account.me()
  live days = await Server.week.mine(@from)
  live entries = await Server.busy.mine()
  var adding: Slot? = none
  var editing_id: Text? = none

  fn move_by(count: Int) { @from = (@from else @me.now.day).plus_days(count) }

  <title>"Your week"</title>
  <header>
    <hgroup>
      <h1>"Your week"</h1><p>"Your choreographers see when you're busy, but never why"</p>
    </hgroup>
    <div class="row">
      <button class="ghost icon" aria-label="A week earlier" on.click={move_by(-7)}>
        <Icon name={icons.chevron_left}/>
      </button>
      <button class="ghost icon" aria-label="A week later" on.click={move_by(7)}>
        <Icon name={icons.chevron_right}/>
      </button>
      <button class="primary" on.click={@adding = Slot { day: @me.now.day, span: usual_hours }}>
        <Icon name={icons.plus}/>"New busy time"
      </button>
    </div>
  </header>
  <Calendar
    days={@days}
    today={@me.now.day}
    editable={@entries.map(entry => entry.id)}
    on.add={@adding = value}
    on.open={@editing_id = value}
  />
  <section>
    <h2>"Your busy times"</h2>
    if @entries.is_empty() {
      <p class="empty">
        "Add your classes, shifts and trips. You can be called at any other time."
      </p>
    }
    <ul class="list busy-times">
      for entry in @entries {
        <BusyRow entry={entry} today={@me.now.day} on.open={@editing_id = entry.id}/>
      }
    </ul>
  </section>
  if @adding is some(slot) { <NewBusyDialog slot={slot} on.close={@adding = none}/> }
  if @entries.first_where(entry => entry.id == @editing_id) is some(edited) {
    <EditBusyDialog entry={edited} on.close={@editing_id = none}/>
  }
}

view BusyRow(entry: BusyEntry, today: Date, on.open) {
  live name = wording.reason(entry.details.reason)
  live decision = calls.deciding_on(entry)

  <li>
    <div>{@name}<small>"{days_of(entry.details, today)}, {hours_of(entry.details)}"</small></div>
    <span class="row-buttons">
      <button class="ghost icon" aria-label="Edit {@name}" on.click={on.open()}>
        <Icon name={icons.pencil}/>
      </button>
      <button
        class="ghost icon"
        aria-label="Delete {@name}"
        on.click={
          await Server.busy.delete(@decision.seen)
          offer_undo(entry.details)
        }
      >
        <Icon name={icons.trash}/>
      </button>
    </span>
  </li>
}

action offer_undo(deleted: BusyDetails) {
  overlap if running

  if await toasts.show_with_button("Busy time deleted.", "Undo") { await Server.busy.add(deleted) }
}

fn days_of(details: BusyDetails, today: Date) -> Text {
  first = wording.day(details.first_day, today)
  ending = details.last_day.map(last => " to {wording.day(last, today)}") else ""
  if not details.is_weekly { return "{first}{ending}" }
  names = details.weekdays.sorted().map(weekday => locale.weekday_name(weekday, short: true))
  "Every {locale.list(names)} from {first}{ending}"
}

fn hours_of(details: BusyDetails) -> Text {
  if details.is_all_day {
    "all day"
  } else {
    "{locale.time(details.from)} – {locale.time(details.to)}"
  }
}
