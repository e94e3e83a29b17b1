// The first screen: someone's calls, what they've missed, and the practice that they still need.
import icons { Icon }
import locale
import time { Date }
import ../../src/account
import ../../src/agenda
import ../../src/progress { SectionProgress }
import ../../src/rehearsals { RehearsalInfo }
import ./layout { Shell }
import ./parts { StatusBadge, conflict_warning }
import ./wording

const missed_shown_at_first = 5

view HomeScreen() at "/" in Shell {
  live me = await Server.account.me()
  live mine = await Server.agenda.mine()
  live today = @me.now.day
  live next = copy @mine.upcoming.first_where(it => it.status is not :canceled)

  <title>"Your calls"</title>
  <header>
    <hgroup><h1>"Your calls"</h1><p>{locale.date(@today, :full)}</p></hgroup>
    if @me.is_choreographer {
      <a class="button primary" href="/plan">"Plan a rehearsal"</a>
    }
  </header>
  if @next is some(next) { <NextCall rehearsal={next} today={@today}/> }
  <div class="two-columns">
    <div class="stack lists">
      if not @mine.to_record.is_empty() { <ToRecord rehearsals={@mine.to_record} today={@today}/> }
      <Upcoming rehearsals={@mine.upcoming} today={@today}/>
      if not @mine.practice.is_empty() { <Missed rehearsals={@mine.missed} today={@today}/> }
    </div>
    <Practice sections={@mine.practice}/>
  </div>
}

view NextCall(rehearsal: RehearsalInfo, today: Date) {
  <a class="next-call" href="/rehearsals/{rehearsal.id}">
    <small>"Next up · {locale.relative_date(rehearsal.slot.day, today)}"</small>
    <b>"{rehearsal.section}, from {rehearsal.piece}"</b>
    <span class="row facts">
      <span class="row">
        <Icon name={icons.calendar}/>{wording.day_and_hours(rehearsal.slot, today)}
      </span>
      if not rehearsal.notice.place.is_blank() {
        <span class="row"><Icon name={icons.map_pin}/>{rehearsal.notice.place}</span>
      }
    </span>
  </a>
}

view ToRecord(rehearsals: [RehearsalInfo], today: Date) {
  <div class="stack">
    <h2>"Attendance to record"</h2>
    <ul class="list to-record">
      for rehearsal in rehearsals {
        <CallRow rehearsal={rehearsal} today={today}>
          <StatusBadge status={rehearsal.status}/>
        </CallRow>
      }
    </ul>
  </div>
}

view Upcoming(rehearsals: [RehearsalInfo], today: Date) {
  <div class="stack">
    <h2>"Coming up"</h2>
    if rehearsals.is_empty() {
      <p class="empty">
        <span>
          "You have no calls. "
          <a href="/week">"Enter your busy times"</a>
          ", so that you're only called when you can come."
        </span>
      </p>
    } else {
      <ul class="list upcoming">
        for rehearsal in rehearsals {
          <CallRow rehearsal={rehearsal} today={today}>
            if rehearsal.status is not :upcoming {
              <StatusBadge status={rehearsal.status}/>
            } else if rehearsal.is_mine {
              <span class="badge primary">"You lead"</span>
            }
          </CallRow>
        }
      </ul>
    }
  </div>
}

view Missed(rehearsals: [RehearsalInfo], today: Date) {
  var shows_all = false

  <div class="stack">
    <h2>"What you've missed"</h2>
    if rehearsals.is_empty() {
      <p class="empty">"Nothing so far."</p>
    } else {
      <ul class="list missed">
        for i, rehearsal in rehearsals if @shows_all or i < missed_shown_at_first {
          lost = wording.minutes(rehearsal.slot.span.length() - rehearsal.own_minutes)
          <CallRow rehearsal={rehearsal} today={today}>
            <span class="badge" class.warning={rehearsal.is_called}>
              "{how_missed(rehearsal)} · {lost}"
            </span>
          </CallRow>
        }
      </ul>
    }
    if not @shows_all and rehearsals.size > missed_shown_at_first {
      <button class="ghost" on.click={@shows_all = true}>"Show all {rehearsals.size}"</button>
    }
  </div>
}

fn how_missed(rehearsal: RehearsalInfo) -> Text {
  if rehearsal.own_minutes > 0 { return "Missed part" }
  if rehearsal.is_called { "Absent" } else { "Not called" }
}

view CallRow(rehearsal: RehearsalInfo, today: Date, children: view()) {
  live day = rehearsal.slot.day

  <li class.canceled={rehearsal.status is :canceled}>
    <span class="date-tile">
      <small>{locale.date(@day, :short_weekday)}</small>
      <b>{wording.month_and_day(@day, today)}</b>
    </span>
    <div>
      <a class="covering" href="/rehearsals/{rehearsal.id}">
        "{rehearsal.section} · {rehearsal.piece}"
      </a>
      <small>
        {wording.hours(rehearsal.slot.span)}
        if not rehearsal.notice.place.is_blank() { " · {rehearsal.notice.place}" }
      </small>
      if conflict_warning(rehearsal) is some(warning) { <small class="danger">{warning}</small> }
    </div>
    children()
  </li>
}

view Practice(sections: [SectionProgress]) {
  <div class="card stack practice">
    <h2>"Your practice"</h2>
    if sections.is_empty() {
      <p class="muted">"The sections that you're cast in will be listed here."</p>
    }
    for section in sections {
      own = section.dancers.first() else continue
      <div class="field">
        <span><b>{section.title}</b><span class="muted">" · {section.piece}"</span></span>
        <progress
          aria-label="Practice in {section.title}"
          max={section.minutes_needed}
          value={section.minutes_needed - own.lacking}
        ></progress>
        <small class="muted">
          "{own.practiced} of {wording.minutes(section.minutes_needed)} · "
          if own.lacking == 0 { "ready" } else { "{own.lacking} to go" }
          if own.lacking > 0 or own.booked > 0 { " · {own.booked} booked" }
        </small>
      </div>
    }
  </div>
}
