// A week of start times, shaded by how much the best section at each one is needed.
import icons { Icon }
import locale
import time { Date }
import widgets/tooltips
import ../../share/times { Slot, Start }
import ../../src/planner { DayOutlook, Opening }
import ./wording

const shade_count = 4

// `on.move` is given a number of days.
pub view WeekMap(
  week: [DayOutlook],
  chosen: Slot,
  today: Date,
  on.choose: (Date, Start),
  on.move: Int,
) {
  live needs =
    week.flat_map(outlook => outlook.openings.map(it => it.need)).filter(need => need > 0)
  live least_need = @needs.min() else 0
  live greatest_need = @needs.max() else 0

  <div id="best-times" class="card stack">
    <div class="row">
      <h2>"Best times to start"</h2>
      <small class="legend muted">
        <i class="shade"></i>"Can't book"
        <i class="shade" data-shade="1"></i>"Less needed"
        <i class="shade" data-shade="4"></i>"More needed"
      </small>
      <div class="row-buttons end">
        <button class="ghost icon small" aria-label="A week earlier" on.click={on.move(-7)}>
          <Icon name={icons.chevron_left}/>
        </button>
        <button class="ghost icon small" aria-label="A week later" on.click={on.move(7)}>
          <Icon name={icons.chevron_right}/>
        </button>
      </div>
    </div>
    <div class="week-map">
      <span></span>
      for opening in (week.first()?.openings else []) if opening.from % 120 == 0 {
        <small class="hour">{wording.clock(opening.from)}</small>
      }
      for outlook in week {
        <small class="day" class.chosen={outlook.day == chosen.day}>
          "{locale.date(outlook.day, :short_weekday)} {outlook.day.day}"
        </small>
        for opening in outlook.openings {
          label =
            "{wording.day(outlook.day, today)}, {wording.clock(opening.from)}: {verdict(opening)}"

          // The Tab key skips these, since the fields above choose the same times.
          <button
            class="plain shade"
            data-shade={shade(opening, @least_need, @greatest_need)}
            tabindex="-1"
            aria-label={label}
            data-tip={label}
            aria-pressed={outlook.day == chosen.day and opening.from == chosen.span.from}
            on.click={on.choose((outlook.day, opening.from))}
          ></button>
        }
      }
    </div>
    <tooltips.Tooltips/>
  </div>
}

fn verdict(opening: Opening) -> Text {
  best = opening.best else return "can't book"
  "{best}, {opening.need.with_commas()} dancer-minutes short"
}

// Returns none if nothing can be booked, and 0 if nothing is needed. The other shades are spread
// over the week's range, so that only its very best times get the darkest.
fn shade(opening: Opening, least_need: Int, greatest_need: Int) -> Int? {
  if opening.best is none { return none }
  if opening.need == 0 { return 0 }
  if opening.need == greatest_need { return shade_count }
  1 + (opening.need - least_need) * (shade_count - 1) / (greatest_need - least_need)
}
