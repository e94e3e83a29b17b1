// A draft's lines, who would still be short after the ticked ones, and the button that books them.
import calls { CallError, RefusalBody }
import json
import router
import time { Date, TimeOfDay }
import widgets/toasts
import ../../share/times { Slot, minute_of }
import ../../src/booking { Booking }
import ../../src/progress { SectionProgress }
import ../../src/schedule { Gap, Line, Schedule }
import ./namesakes { labels_for }
import ./wording

pub view ScheduleLines(piece_id: Str, schedule: Schedule, today: Date) {
  var unticked = Set<Slot>()
  live bookings =
    schedule.lines.filter_map(line => if line is :filled(booking) { copy booking } else { none })
  live ticked = @bookings.filter(it => not @unticked.has(it.slot))
  live labels = labels_for(
    Set.of(schedule.sections.flat_map(section => section.dancers.map(it => it.member.id))).keys()
  )

  live still_short = schedule.sections.filter_map(section => {
    own = @ticked.filter(it => it.section_id == section.id)
    dancers = section.dancers.map(dancer => {
      gained = own.filter(it => it.called.has(dancer.member.id)).sum(it => it.slot.span.length())
      (@labels.label(dancer.member.id, dancer.member.name), max(0, dancer.short - gained))
    })

    wording.shortfalls(dancers).map(short => (copy section.id, copy section.title, short))
  })

  fn names_called(section: SectionProgress, booking: Booking) -> Text {
    called = section.dancers.map(it => it.member).filter(it => booking.called.has(it.id))
    called
      .map(it => "{@labels.label(it.id, it.name)}{if it.is_essential { " ★" } else { "" }}")
      .join(", ")
  }

  <div id="schedule" class="two-columns schedule">
    <div class="stack">
      <hgroup>
        <h2>"The draft"</h2>
        <p>
          "{schedule.lines.size.with_noun("time", "times")}, {@bookings.size} filled"
          if not schedule.place.is_blank() { " · {schedule.place}" }
        </p>
      </hgroup>
      for day, lines in by_day(schedule.lines) {
        <div>
          <h3>{wording.day(day, today)}</h3>
          <ul class="list lines">
            for i, line in lines key i {
              match line {
                :empty(slot, gap) => <li class="gap muted">
                  <span>{wording.hours(slot.span)}<small>{why_empty(gap)}</small></span>
                </li>
                :filled(booking) => {
                  section = schedule.sections.first_where(it => it.id == booking.section_id)
                    else panic("a draft lists all of its piece's sections")
                  <li>
                    <label>
                      <input
                        type="checkbox"
                        aria-label="{wording.day_and_hours(booking.slot, today)}: {section.title}"
                        checked={not @unticked.has(booking.slot)}
                        on.change={
                          if checked {
                            _ = @unticked.swap_remove(booking.slot)
                          } else {
                            _ = @unticked.add(booking.slot)
                          }
                        }
                      />
                      <span>
                        "{wording.hours(booking.slot.span)} · " <b>{section.title}</b>
                        <small>{names_called(section, booking)}</small>
                      </span>
                    </label>
                  </li>
                }
              }
            }
          </ul>
        </div>
      }
    </div>
    <form
      class="card stack verdict"
      on.submit={
        await Server.booking.book_all(@ticked, schedule.place) catch refusal {
          fail with_readers_time(refusal)
        }
        toasts.show("Booked. The dancers can see their calls.", kind: :success)
        router.push("/pieces/{piece_id}?tab=rehearsals")
      }
    >
      <h2>"Who would still be short"</h2>
      <div class="stack still-short" role="status">
        if @still_short.is_empty() { <p class="success">"Nobody would be short."</p> }
        for (id, title, short) in @still_short key id { <p><b>"{title}: "</b>{short}</p> }
      </div>
      <footer>
        <button form="outline">"Draft again"</button>
        <button class="primary" disabled={@ticked.is_empty()}>
          if @ticked.is_empty() {
            "Nothing to book"
          } else {
            "Book {@ticked.size.with_noun("rehearsal", "rehearsals")}"
          }
        </button>
      </footer>
    </form>
  </div>
}

// Writes the time in a refusal as the lines do. This reads the reply itself, since the error that a
// page catches comes without its `template`.
fn with_readers_time(refusal: CallError) -> CallError {
  reply = refusal.reply else return refusal
  var template = json.try_decode<RefusalBody>(reply)?.template else return refusal
  for edit value in template.values {
    if value.0 == "time" and TimeOfDay.parse(value.1) is some(start) {
      value.1 = wording.clock(minute_of(start))
    }
  }

  CallError { ..refusal, message: template.filled() }
}

fn by_day(lines: [Line]) -> Map<Date, List<Line>> {
  var days = Map<Date, List<Line>>()
  for line in lines {
    day = match line {
      :filled(booking) => booking.slot.day
      :empty(slot, _) => slot.day
    }

    days.get_or_insert(day, []).push(line)
  }

  days
}

table why_empty(gap: Gap) -> Str {
  :has_begun         => "Empty: this time has already begun."
  :clocks_skip       => "Empty: the clocks go forward then."
  :leader_not_free   => "Empty: you aren't free."
  :none_can_go_ahead => "Empty: no section can go ahead."
  :nobody_short      => "Empty: no free dancer is short in a section that can go ahead."
}
