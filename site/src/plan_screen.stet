// Where a choreographer chooses a time, and books the section that would gain most from it.
import time { Date, TimeOfDay }
import ../../share/times { PlanLength, Slot, Start, clock_at, minute_of, span_from }
import ../../src/account
import ../../src/pieces
import ../../src/planner
import ./day_chart { DayChart }
import ./layout { Shell }
import ./offers { Offers }
import ./week_map { WeekMap }
import ./wording

const five_pm = 17 * 60
const usual_lengths: List<Int> = [15, 30, 45, 60, 75, 90, 120, 150, 180, 240]

view PlanScreen(
  edit day: Date? = none,
  edit from: Start = five_pm,
  edit length: PlanLength = 60,
  edit piece: Text = "",
) at "/plan" in Shell {
  live plan = await Server.planner.plan(@day, @from, @length, @piece)
  live listed = await Server.pieces.list()
  live me = await Server.account.me()
  live own_pieces = @listed.filter(it => it.is_mine and not it.is_archived)

  // The fields have vars of their own, which are none while they're incomplete. The address and the
  // ranking keep the last whole entry meanwhile.
  var typed_day: Date? = @day else @plan.slot.day
  var typed_start: TimeOfDay? = clock_at(@from)
  live entered = if @typed_day is some(date) and @typed_start is some(start) {
    Slot { day: date, span: span_from(minute_of(start), @length) }
  } else {
    none
  }

  // An address with no day gets the one that the server suggests, just once. The suggestion moves
  // with the start and the clock.
  task follow_day {
    restart on @day

    set_day(@day else @plan.slot.day)
  }

  task follow_start {
    restart on @from

    set_start(@from)
  }

  fn set_day(date: Date) { (@day, @typed_day) = (date, date) }
  fn set_start(start: Start) { (@from, @typed_start) = (start, clock_at(start)) }

  fn move_by(days: Int) {
    if @day?.plus_days(days) is some(date) { set_day(date) }
  }

  fn choose(date: Date, start: Start) {
    set_day(date)
    set_start(start)

    // On a phone the ranking is above the map, and out of sight by now.
    if Window.matches_media("(max-width: 48rem)") { Window.scroll_to("ranking") }
  }

  <title>"Plan a rehearsal"</title>
  <header>
    <hgroup>
      <h1>"Plan a rehearsal"</h1>
      <p>"Pick a time, and see what the dancers who are free need most"</p>
    </hgroup>
  </header>
  if @own_pieces.is_empty() {
    <p class="empty">
      <span>"There's nothing to plan until you " <a href="/pieces">"start a piece"</a> "."</span>
    </p>
  } else {
    <div class="pair">
      <label>
        "Day"
        <input
          type="date"
          value={edit @typed_day}
          on.input={if @typed_day is some(date) { set_day(date) }}
        />
      </label>
      <label>
        "Start"
        <input
          type="time"
          value={edit @typed_start}
          on.input={if @typed_start is some(start) { set_start(minute_of(start)) }}
        />
      </label>
      <label>
        "Length"
        <select value={edit @length}>
          for minutes in Set.of(usual_lengths + [@length]).keys().sorted() {
            <option value={minutes}>{wording.minutes(minutes)}</option>
          }
        </select>
      </label>
      <label>
        "Piece"
        <select value={edit @piece}>
          <option value="">"All of mine"</option>
          for own in @own_pieces { <option value={own.id}>{own.details.title}</option> }
        </select>
      </label>
    </div>
    <div class="two-columns planner">
      <WeekMap
        week={@plan.week}
        chosen={@plan.slot}
        today={@me.now.day}
        on.choose={choose(value.0, value.1)}
        on.move={move_by(value)}
      />
      <Offers plan={@plan} entered={@entered} today={@me.now.day}/>
      <DayChart people={@plan.people} chosen={@plan.slot}/>
    </div>
  }
}
