// Where a choreographer chooses a time, and books the section that would gain most from it.
import time { Date }
import ../../share/times { clock_at, minute_of }
import ../../src/pieces
import ../../src/planner { Length, Start }
import ./day_chart { DayChart }
import ./layout { Shell }
import ./offers { Offers }
import ./week_map { WeekMap }
import ./wording

const five_pm = 17 * 60
const usual_lengths: List<Int> = [15, 30, 45, 60, 75, 90, 120, 150, 180, 240]

view PlanScreen(
  edit day: Date? = none,
  edit from: Start = five_pm,
  edit length: Length = 60,
  edit piece: Text = "",
) at "/plan" in Shell {
  live plan = await Server.planner.plan(@day, @from, @length, @piece)
  live listed = await Server.pieces.list()
  live own_pieces = @listed.filter(it => it.is_mine and not it.is_archived)

  fn choose(date: Date, start: Start) {
    (@day, @from) = (date, start)

    // On a phone the ranking is above the map, and out of sight by now.
    if Window.matches_media("(max-width: 48rem)") { Window.scroll_to("ranking") }
  }

  <title>"Plan a rehearsal"</title>
  <header>
    <hgroup>
      <h1>"Plan a rehearsal"</h1>
      <p>"Pick a time, and see what the dancers who are free need most"</p>
    </hgroup>
  </header>
  if @own_pieces.is_empty() {
    <p class="empty">
      <span>"There's nothing to plan until you " <a href="/pieces">"start a piece"</a> "."</span>
    </p>
  } else {
    <div class="pair">
      <label>"Day" <input type="date" value={@plan.slot.day} on.change={@day = value}/></label>
      <label>
        "Start" <input type="time" value={clock_at(@from)} on.change={@from = minute_of(value)}/>
      </label>
      <label>
        "Length"
        <select value={edit @length}>
          for minutes in usual_lengths {
            <option value={minutes}>{wording.minutes(minutes)}</option>
          }
        </select>
      </label>
      <label>
        "Piece"
        <select value={edit @piece}>
          <option value="">"All of mine"</option>
          for own in @own_pieces { <option value={own.id}>{own.details.title}</option> }
        </select>
      </label>
    </div>
    <div class="two-columns planner">
      <WeekMap
        week={@plan.week}
        chosen={@plan.slot}
        on.choose={choose(value.0, value.1)}
        on.move={@day = value}
      />
      <Offers plan={@plan}/>
      <DayChart people={@plan.people} chosen={@plan.slot}/>
    </div>
  }
}
