// A draft's lines, who would still be short after the ticked ones, and the button that books them.
import calls { CallError, RefusalBody }
import json
import router
import time { Date, TimeOfDay }
import widgets/toasts
import ../../share/times { Slot, minute_of }
import ../../src/booking { Booking }
import ../../src/progress { SectionProgress }
import ../../src/rows { Label }
import ../../src/schedule { Gap, Line, Schedule }
import ./namesakes { labels_for }
import ./wording

pub view ScheduleLines(piece_id: Str, schedule: Schedule, today: Date) {
  var unticked = Set<Slot>()
  live bookings =
    schedule.lines.filter_map(line => if line is :filled(booking) { copy booking } else { none })
  live ticked = @bookings.filter(it => not @unticked.has(it.slot))
  live names = Map.of(
    schedule.sections.flat_map(section => section.dancers.map(it => it.member)),
    member => (copy member.id, copy member.name),
  )
  live namesakes = labels_for(@names.keys())
  live labels = Map.of(@names.keys(), id => (copy id, @namesakes.label(id, @names[id])))

  fn set_ticked(slot: Slot, is_ticked: Bool) {
    if is_ticked { _ = @unticked.swap_remove(slot) } else { _ = @unticked.add(slot) }
  }

  <div id="schedule" class="two-columns schedule">
    <div class="stack">
      <hgroup>
        <h2>"The draft"</h2>
        <p>
          "{schedule.lines.size.with_noun("time", "times")}, {@bookings.size} filled"
          if not schedule.place.is_blank() { " · {schedule.place}" }
        </p>
      </hgroup>
      for day, lines in by_day(schedule.lines) {
        <div>
          <h3>{wording.day(day, today)}</h3>
          <ul class="list lines">
            for i, line in lines key i {
              match line {
                :empty(slot, gap) => <EmptyLine slot={slot} gap={gap}/>
                :filled(booking) => <FilledLine
                  booking={booking}
                  sections={schedule.sections}
                  labels={@labels}
                  today={today}
                  is_ticked={not @unticked.has(booking.slot)}
                  on.tick={set_ticked(booking.slot, value)}
                />
              }
            }
          </ul>
        </div>
      }
    </div>
    <BookingForm piece_id={piece_id} ticked={@ticked} place={schedule.place}>
      <StillShort sections={schedule.sections} ticked={@ticked} labels={@labels}/>
    </BookingForm>
  </div>
}

// Each dancer's label, by id.
type Labels = Map<Text, Text>

view EmptyLine(slot: Slot, gap: Gap) {
  <li class="gap muted"><span>{wording.hours(slot.span)}<small>{why_empty(gap)}</small></span></li>
}

view FilledLine(
  booking: Booking,
  sections: [SectionProgress],
  labels: Labels,
  today: Date,
  is_ticked: Bool,
  on.tick: Bool,
) {
  section = sections.first_where(it => it.id == booking.section_id)
    else panic("a draft lists all of its piece's sections")

  <li>
    <label>
      <input
        type="checkbox"
        aria-label="{wording.day_and_hours(booking.slot, today)}: {section.title}"
        checked={is_ticked}
        on.change={on.tick(checked)}
      />
      <span>
        "{wording.hours(booking.slot.span)} · " <b>{section.title}</b>
        <small>{names_called(section, booking, labels)}</small>
      </span>
    </label>
  </li>
}

fn names_called(section: SectionProgress, booking: Booking, labels: Labels) -> Text {
  called = section.dancers.map(it => it.member).filter(it => booking.called.has(it.id))
  called.map(it => "{labels[it.id]}{if it.is_essential { " ★" } else { "" }}").join(", ")
}

view StillShort(sections: [SectionProgress], ticked: [Booking], labels: Labels) {
  live shortfalls = sections.filter_map(section => {
    shortfalls_after(ticked, section, labels)
      .map(short => (copy section.id, copy section.title, short))
  })

  <h2>"Who would still be short"</h2>
  <div class="stack still-short" role="status">
    if @shortfalls.is_empty() { <p class="success">"Nobody would be short."</p> }
    for (id, title, short) in @shortfalls key id { <p><b>"{title}: "</b>{short}</p> }
  </div>
}

// Says who would be short in the section once these were booked, or is none if nobody would.
fn shortfalls_after(ticked: [Booking], section: SectionProgress, labels: Labels) -> Text? {
  own = ticked.filter(it => it.section_id == section.id)
  wording.shortfalls(section.dancers.map(dancer => {
    gained = own.filter(it => it.called.has(dancer.member.id)).sum(it => it.slot.span.length())
    (copy labels[dancer.member.id], max(0, dancer.short - gained))
  }))
}

view BookingForm(piece_id: Str, ticked: List<Booking>, place: Label, children: view()) {
  <form
    class="card stack verdict"
    on.submit={
      await Server.booking.book_all(ticked, place) catch refusal { fail with_readers_time(refusal) }
      toasts.show("Booked. The dancers can see their calls.", kind: :success)
      router.push("/pieces/{piece_id}?tab=rehearsals")
    }
  >
    children()
    <footer>
      <button form="outline">"Draft again"</button>
      <button class="primary" disabled={ticked.is_empty()}>
        if ticked.is_empty() {
          "Nothing to book"
        } else {
          "Book {ticked.size.with_noun("rehearsal", "rehearsals")}"
        }
      </button>
    </footer>
  </form>
}

// Writes the time in a refusal as the lines do. This reads the reply itself, since the error that a
// page catches comes without its `template`.
fn with_readers_time(refusal: CallError) -> CallError {
  reply = refusal.reply else return refusal
  var template = json.try_decode<RefusalBody>(reply)?.template else return refusal
  for edit value in template.values {
    if value.0 == "time" and TimeOfDay.parse(value.1) is some(start) {
      value.1 = wording.clock(minute_of(start))
    }
  }

  CallError { ..refusal, message: template.filled() }
}

fn by_day(lines: [Line]) -> Map<Date, List<Line>> {
  var days = Map<Date, List<Line>>()
  for line in lines {
    day = match line {
      :filled(booking) => booking.slot.day
      :empty(slot, _) => slot.day
    }

    days.get_or_insert(day, []).push(line)
  }

  days
}

table why_empty(gap: Gap) -> Str {
  :has_begun         => "Empty: this time has already begun."
  :clocks_skip       => "Empty: the clocks go forward then."
  :leader_not_free   => "Empty: you aren't free."
  :none_can_go_ahead => "Empty: no section can go ahead."
  :nobody_short      => "Empty: no free dancer is short in a section that can go ahead."
}
