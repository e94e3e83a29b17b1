// What the tests of more than one feature do and read. Their company is in troupe.tests.
//
// `Server.FILE.NAME(…)` makes the call that the page would. A client's `send` sends it and returns
// the result, or fails as it would on the page. `post_call` returns the whole reply.
import calls { Edit }
import test_tabs { css }
import time { Date }
import server/scenarios { Reply, checkpoint, move_clock }
import ../share/times { Slot, march, minute_of, time_at }
import ./account
import ./attendance { Mark }
import ./booking { Booking, Notice }
import ./busy { BusyDetails }
import ./company { CompanyDetails }
import ./pieces { PieceDetails }
import ./progress
import ./rehearsals
import ./rows { Label, MinutesNeeded, Title, Weekdays }
import ./schedule { Line, Outline, Schedule }
import ./sections { SectionDetails, SectionInfo }
import ./troupe { Member }

// ## The clock

// Jumps to this day and time in UTC, which is the studio's zone until a scene sets another. To let
// time pass for an open tab, use `wait`. After a jump of months, everyone has to sign in again.
pub fn set_clock(day: Date, clock: Str) {
  then = day.start_of_day() + 1m * minute_of(time_at(clock))
  move_clock(Duration.from_ms(then.ms() - checkpoint().at))
}

pub fn set_zone(office: Member, name: Str) {
  saved = office.client.send(Server.account.me()).company
  _ = office.client.send(Server.company.update(Edit.of(saved, CompanyDetails {
    ..saved,
    zone: name,
  })))
}

// ## Pieces and sections

pub fn titled(title: Title) -> PieceDetails { PieceDetails { title, music: "", show_day: none } }

pub fn set_show_day(owner: Member, id: Str, show_day: Date?) {
  was = owner.client.send(Server.pieces.one(id)).details
  _ = owner.client.send(Server.pieces.update(id, Edit.of(was, PieceDetails { ..was, show_day })))
}

pub fn section_for(
  title: Title,
  minutes_needed: MinutesNeeded,
  essential: [Member],
  others: [Member] = [],
) -> SectionDetails {
  essential_ids = essential.map(member => member.id)
  dancers = essential_ids + others.map(member => member.id)
  SectionDetails { title, minutes_needed, dancers, essential: essential_ids }
}

pub fn saved_section(member: Member, piece_id: Str, id: Str) -> SectionInfo {
  listed = member.client.send(Server.sections.list(piece_id))
  copy (listed.first_where(it => it.section.id == id) else panic("it isn't listed")).section
}

pub fn recast(member: Member, piece_id: Str, id: Str, details: SectionDetails) {
  was = saved_section(member, piece_id, id).details
  _ = member.client.send(Server.sections.update(id, Edit.of(was, details)))
}

// ## Busy times

// A busy time on one day in March.
pub fn once(day: Int, from: Str, to: Str, reason: Label = "") -> BusyDetails {
  BusyDetails {
    reason,
    is_weekly: false,
    weekdays: [],
    first_day: march(day),
    last_day: none,
    is_all_day: false,
    from: time_at(from),
    to: time_at(to),
  }
}

// A busy time on these days of every week. Monday is 1.
pub fn weekly(weekdays: Weekdays, from: Str, to: Str, reason: Label = "") -> BusyDetails {
  BusyDetails { ..once(1, from, to, reason), is_weekly: true, weekdays }
}

// ## Bookings

pub const in_studio: Notice = Notice { place: "Studio A", note: "" }

// Books a rehearsal, and returns its id.
pub fn booked(leader: Member, section_id: Str, slot: Slot, called: [Member]) -> Text {
  leader.client.send(Server.booking.book(section_id, slot, called.map(it => it.id), in_studio))
}

pub fn called_to(leader: Member, id: Str) -> List<Text> {
  leader.client.send(Server.rehearsals.one(id)).called.map(it => it.name)
}

// Returns the warning beside each rehearsal under "Coming up" that has one, after its day.
pub fn warnings_for(member: Member) -> List<Text> {
  tab = member.client.open_tab("/")
  days = tab.texts(css(".upcoming li:has(.danger) .date-tile b"))
  warnings = tab.texts(css(".upcoming .danger"))
  tab.close()
  List.filled_by(days.size, i => "{days[i]}: {warnings[i]}")
}

// ## Drafts

// Tuesdays and Thursdays up to the show, which have two times each.
pub fn usual_outline() -> Outline {
  Outline {
    first_day: march(1),
    last_day: march(12),
    weekdays: [2, 4],
    from: time_at("18:00"),
    to: time_at("20:30"),
    length: 60,
    place: "Studio A",
  }
}

pub fn bookings_in(schedule: Schedule) -> List<Booking> {
  schedule.lines.filter_map(line => if line is :filled(booking) { copy booking } else { none })
}

// Gives "Finale: Ann Di", or else why the time is empty.
pub fn filling_of(schedule: Schedule, line: Line) -> Text {
  match line {
    :empty(_, gap) => "{gap.name}"
    :filled(booking) => {
      section =
        schedule.sections.first_where(it => it.id == booking.section_id) else panic("it's listed")
      called = section.dancers.filter(it => booking.called.has(it.member.id))
      expect called.size == booking.called.size
      "{section.title}: {called.map(it => it.member.name).sorted().join(" ")}"
    }
  }
}

pub fn slot_of(line: Line) -> Slot {
  match line {
    :empty(slot, _) => slot
    :filled(booking) => booking.slot
  }
}

// ## Attendance and practice

// Records that just these dancers came, each for so many minutes.
pub fn attend(leader: Member, id: Str, came: [(Member, Int)]) {
  _ = leader.client.send(Server.attendance.record(id, marking(leader, id, came)))
}

pub fn attendance_reply(leader: Member, id: Str, came: [(Member, Int)]) -> Reply {
  leader.client.post_call(Server.attendance.record(id, marking(leader, id, came)))
}

fn marking(leader: Member, id: Str, came: [(Member, Int)]) -> Edit<List<Mark>> {
  marks = came.map(((member, minutes)) => Mark {
    dancer_id: member.id,
    name: "",
    is_present: true,
    minutes,
  })

  Edit.of(leader.client.send(Server.attendance.sheet(id)), marks)
}

// Gives what each dancer has practiced in each section, as in "Ann 60, Bo 0".
pub fn practice_seen_by(member: Member, piece_id: Str) -> List<Text> {
  member.client.send(Server.progress.of_piece(piece_id)).map(section => {
    section.dancers.map(it => "{it.member.name} {it.practiced}").join(", ")
  })
}

// Gives what each dancer has booked in each section, in the same way.
pub fn booked_seen_by(member: Member, piece_id: Str) -> List<Text> {
  member.client.send(Server.progress.of_piece(piece_id)).map(section => {
    section.dancers.map(it => "{it.member.name} {it.booked}").join(", ")
  })
}

// Returns a line such as "Duet: Bo 30, Cy 90" for each section in which somebody is short.
pub fn who_is_short(viewer: Member, piece_id: Str) -> List<Text> {
  viewer.client.send(Server.progress.of_piece(piece_id)).filter_map(section => {
    short = section.dancers.filter(it => it.short > 0).map(it => "{it.member.name} {it.short}")
    if short.is_empty() { none } else { "{section.title}: {short.sorted().join(", ")}" }
  })
}

// ## Refusals

pub fn at_most(name: Str, minutes: Text) -> Text {
  "{name} can have at most {minutes} here, since they were in another rehearsal then, or were called to one."
}

pub fn not_until(title: Str, end: Str) -> Text {
  "{title} can't be deleted until its last rehearsal has ended, even if that's canceled. That's on {end}."
}
