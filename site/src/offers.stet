// The ranked sections for the chosen time, and the dialog that books one.
import locale
import router
import time { Date }
import widgets/dialog { Dialog }
import widgets/toasts
import ../../share/times { Slot, clocks_skip_then }
import ../../src/booking
import ../../src/planner { Offer, Plan }
import ../../src/ranking { Candidate, Prospect }
import ./layout { Field }
import ./namesakes { labels_for }
import ./parts { DancerChip, Star }
import ./wording

// `entered` is the time in the planner's fields, which a late ranking may not be for yet.
pub view Offers(plan: Plan, entered: Slot?, today: Date) {
  // The dialog keeps what it opened with. If a dancer is taken meanwhile, the server says who.
  var chosen: (Candidate, Slot)? = none
  live hindrance = hindrance_to(plan)

  <div id="ranking" class="stack">
    <hgroup>
      <h2>{wording.day_and_hours(plan.slot, today)}</h2>
      <p>"Ranked by what the free dancers lack between them, less what's booked"</p>
    </hgroup>
    <button class="link narrow-only" on.click={Window.scroll_to("best-times")}>
      "See the week's best times"
    </button>
    if @hindrance is some(hindrance) { <p class="alert warning">{hindrance}</p> }
    if plan.offers.is_empty() and plan.blocked.is_empty() {
      <p class="empty"><a href="/pieces">"Add some sections to your piece first."</a></p>
    } else if plan.offers.is_empty() {
      <p class="empty">"No section can go ahead then. Try one of the colored times."</p>
    }
    for i, offer in plan.offers key offer.candidate.section_id {
      <OfferCard
        offer={offer}
        place={i + 1}
        may_book={@hindrance is none and entered == plan.slot}
        on.book={@chosen = (offer.candidate, plan.slot)}
      />
    }
    if not plan.blocked.is_empty() {
      <h3>"Can't go ahead"</h3>
      <ul class="list blocked">
        for candidate in plan.blocked {
          <li>
            <div>{candidate.title}<small>{candidate.piece}</small></div>
            <span class="muted">{why_blocked(candidate)}</span>
          </li>
        }
      </ul>
    }
    if @chosen is some((candidate, slot)) {
      <BookingDialog candidate={candidate} slot={slot} today={today} on.close={@chosen = none}/>
    }
  </div>
}

fn hindrance_to(plan: Plan) -> Text? {
  if plan.has_passed { return "That time has already passed." }
  if plan.do_clocks_skip { return clocks_skip_then }
  if plan.own_availability is :free { return none }
  "You're {wording.availability(plan.own_availability)} then, so you can't lead this one."
}

fn why_blocked(candidate: Candidate) -> Text {
  if candidate.dancers.is_empty() { return "Nobody is cast yet" }
  missing = candidate.dancers.filter(it => it.member.is_essential and it.availability is not :free)
  if missing.is_empty() { return "None of its dancers is free" }
  names = missing.map(it => "{it.member.name} ({wording.availability(it.availability)})")
  "Needs {locale.list(names)}"
}

view OfferCard(offer: Offer, place: Int, may_book: Bool, on.book) {
  live section = offer.candidate
  live free = @section.dancers.filter(it => it.availability is :free)
  live away = @section.dancers.filter(it => it.availability is not :free)

  <article class="card offer">
    <span class="place">{place}</span>
    <hgroup>
      <h3>{@section.title}</h3>
      <p>
        "{@section.piece} · {@free.size} of {@section.dancers.size} free"
        if @section.minutes_booked > 0 {
          " · {wording.minutes(@section.minutes_booked)} already booked"
        }
      </p>
    </hgroup>
    <p class="need"><b>{offer.need.with_commas()}</b><small>"dancer-minutes short"</small></p>
    <button
      class.primary={place == 1}
      aria-label="Book {@section.title}"
      disabled={not may_book}
      on.click={on.book()}
    >
      "Book"
    </button>
    <div class="chips">
      for dancer in @free + @away key dancer.member.id {
        <DancerChip member={dancer.member} is_away={dancer.availability is not :free}>
          <small>" {standing(dancer)}"</small>
        </DancerChip>
      }
    </div>
  </article>
}

fn standing(dancer: Prospect) -> Text {
  if dancer.availability is not :free { return wording.availability(dancer.availability) }
  if dancer.lacking > 0 { return "lacks {dancer.lacking}, {dancer.booked} booked" }
  if dancer.booked > 0 { "ready, {dancer.booked} booked" } else { "ready" }
}

view BookingDialog(candidate: Candidate, slot: Slot, today: Date, on.close) {
  live labels = labels_for(candidate.dancers.map(it => it.member.id))

  <Dialog aria-label="Book a rehearsal" on.close={on.close()}>
    <form
      on.submit={
        id = await Server.booking.book(candidate.section_id, slot, form)
        toasts.show("Booked. The dancers can see their call.", kind: :success)
        router.push("/rehearsals/{id}")
      }
    >
      <hgroup>
        <h2>"Rehearse {candidate.title}"</h2>
        <p>{wording.day_and_hours(slot, today)}</p>
      </hgroup>
      <fieldset class="ticks">
        <legend>"Who to call"</legend>
        for dancer in candidate.dancers.filter(it => it.availability is :free)
            key dancer.member.id {
          member = dancer.member
          label = @labels.label(member.id, member.name)
          <label>
            <input
              type="checkbox"
              name="called"
              value={member.id}
              aria-label="Call {label}"
              checked
              disabled={member.is_essential}
            />
            <span>
              {label} if member.is_essential { <Star/> }
            </span>
          </label>
        }
      </fieldset>
      <Field label="Place" name="place" placeholder="Studio A" autofocus/>
      <label>"Note for the dancers" <textarea name="note" placeholder="Optional"></textarea></label>
      <footer>
        <button type="button" on.click={on.close()}>"Cancel"</button>
        <button class="primary">"Book and call them"</button>
      </footer>
    </form>
  </Dialog>
}
