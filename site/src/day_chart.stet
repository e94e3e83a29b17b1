// Each person's day as a bar, with the chosen time drawn across them all.
import ../../share/times { Slot, Span }
import ../../src/planner { PersonDay }
import ./parts { percent }
import ./wording

pub view DayChart(people: [PersonDay], chosen: Slot) {
  live shown = Span { from: min(8 * 60, chosen.span.from), to: max(22 * 60, chosen.span.to) }
  live free_count = people.count(person => person.availability is :free)

  <div class="stack">
    <hgroup><h2>"Who's free"</h2><p>"{@free_count} of {people.size}, counting you"</p></hgroup>
    <div class="card day-chart">
      <span></span>
      <small class="row muted">
        {wording.clock(@shown.from)}<span class="end">{wording.clock(@shown.to)}</span>
      </small>
      for person in people {
        <span class="name" class.muted={person.availability is not :free}>{person.name}</span>
        <div
          class="track"
          role="img"
          aria-label="{person.name}: {wording.availability(person.availability)}"
        >
          if person.diary.has_left { <Block span={@shown} within={@shown} class="busy"/> }
          for i, span in person.diary.busy key i {
            <Block span={span} within={@shown} class="busy"/>
          }
          for i, span in person.diary.rehearsing key i {
            <Block span={span} within={@shown} class="rehearsing"/>
          }
          <Block span={chosen.span} within={@shown} class="chosen"/>
        </div>
      }
      <small class="legend muted">
        <i class="busy"></i>"Busy"<i class="rehearsing"></i>"In a rehearsal"
      </small>
    </div>
  </div>
}

view Block(span: Span, within: Span, ...i) {
  if span.overlaps(within) {
    from = max(span.from, within.from)
    to = min(span.to, within.to)
    <i
      style.left="{percent(from - within.from, within)}%"
      style.width="{percent(to - from, within)}%"
      ...
    ></i>
  }
}
