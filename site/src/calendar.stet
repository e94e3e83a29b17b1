// Seven days side by side. A click on an empty hour starts a busy time there.
import locale
import time { Date }
import ../../share/times { Slot, Span, whole_day }
import ../../src/week { Entry, OwnDay }
import ./parts { percent }
import ./wording

// `editable` has the ids of the busy times that can be opened.
pub view Calendar(days: [OwnDay], today: Date, editable: [Text], on.add: Slot, on.open: Text) {
  live shown = hours_to_show(days)
  live hours = List.filled_by(@shown.length() / 60, i => @shown.from + i * 60)

  <div class="calendar">
    <span></span>
    <div class="hours">
      for hour in @hours { <small>{wording.clock(hour)}</small> }
    </div>
    for own in days {
      layers = layered(own.entries)
      <p class.today={own.day == today}>
        <small>{locale.date(own.day, :short_weekday)}</small>
        <b>{wording.month_and_day(own.day, today)}</b>
      </p>
      <div class="hours" style.min-width="{least_width(layers)}rem">
        for hour in @hours {
          // The Tab key skips these, since the screen's main button opens the same form.
          <button
            class="plain hour"
            tabindex="-1"
            aria-label="Busy on {wording.day(own.day, today)} at {wording.clock(hour)}"
            disabled={own.day < today}
            on.click={on.add(Slot { day: own.day, span: Span { from: hour, to: hour + 60 } })}
          ></button>
        }
        for (entry, indent) in layers key entry.id {
          <Block
            entry={entry}
            within={@shown}
            indent={indent}
            may_open={editable.has(entry.id)}
            on.open={on.open(entry.id)}
          />
        }
      </div>
    }
  </div>
}

// The usual hours are 8:00 to 22:00, and they stretch to fit anything that doesn't last all day.
fn hours_to_show(days: [OwnDay]) -> Span {
  var first = 8, last = 22
  for entry in days.flat_map(own => own.entries).filter(it => it.span != whole_day) {
    first = min(first, entry.span.from / 60)
    last = max(last, entry.span.to.ceil_div(60))
  }

  Span { from: first * 60, to: last * 60 }
}

// Returns a day's entries with the calls on top, and the percent that each is indented by. That
// goes by the number that lie under it, so that each can still be clicked.
fn layered(entries: [Entry]) -> List<(Entry, Int)> {
  in_order = entries.sorted_by(it => it.is_rehearsal)
  List.filled_by(in_order.size, i => {
    depth = in_order[..i].count(lower => lower.span.overlaps(in_order[i].span))
    (copy in_order[i], min(depth, 3) * 20)
  })
}

// In rem. A day is widened until an indented call has room for its hours.
fn least_width(layers: [(Entry, Int)]) -> F64 {
  indent = layers.filter(it => it.0.is_rehearsal).map(it => it.1).max() else 0
  if indent == 0 { 5.5 } else { 825.0 / F64(100 - indent) }
}

view Block(entry: Entry, within: Span, indent: Int, may_open: Bool, on.open) {
  live span = if entry.span == whole_day { within } else { entry.span }
  live hours = if entry.span == whole_day { "All day" } else { wording.hours(entry.span) }

  <div
    class="entry"
    style.top="{percent(@span.from - within.from, within)}%"
    style.height="{percent(@span.length(), within)}%"
    style.left="{indent}%"
  >
    if entry.is_rehearsal {
      <a href="/rehearsals/{entry.id}"><b>{entry.label}</b><small>{@hours}</small></a>
    } else {
      <button class="plain" disabled={not may_open} on.click={on.open()}>
        <b>{wording.reason(entry.label)}</b><small>{@hours}</small>
      </button>
    }
  </div>
}
