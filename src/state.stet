// What the server saves, and the rules that it follows. Rows are held in memory, and each change is
// synced to a log on disk before the reply is sent.
import time { Date }
import server/members
import server/private_rows { Private }
import server/saved_state
import server/store
import ../share/times { Slot, WallTime }
import ./coverage
import ./roles { Role }
import ./rows { BusyTime, Company, Label, Piece, Rehearsal, Section, UserName }
import ./rules {
  are_busy_times_own, are_essentials_called, are_pieces_own, are_sections_own,
  do_calls_follow_casts, are_rehearsals_own, is_attendance_own, is_nobody_called_while_busy,
  is_nobody_double_booked, is_somebody_called, are_attendees_cast, are_new_calls_cast,
  are_outcomes_final, are_bookings_fixed, is_linked_up, are_all_rows_linked, do_calls_follow_zone,
  keeps_essentials_called, are_new_essentials_free, is_nobody_brought_in, do_uncalled_minutes_fit,
  are_only_ended_removed,
}
import ./studio_clock

pub data PieceIndexes { choreographer: store.Index<Text> }

pub PieceIndexes is store.Indexes<Text, Piece> {
  fn add_keys(edit self, _id: Text, piece: Piece) { @choreographer.add(piece.choreographer_id) }
}

pub data SectionIndexes { piece: store.Index<Text>, dancer: store.Index<Text> }

pub SectionIndexes is store.Indexes<Text, Section> {
  fn add_keys(edit self, _id: Text, section: Section) {
    claim every id: Text {
      @piece.has(id) == ((old @piece).has(id) or id == section.piece_id)
    }

    @piece.add(section.piece_id)
    for dancer_id in section.dancers { @dancer.add(dancer_id) }
  }
}

pub data BusyIndexes { dancer: store.Index<Text> }

pub BusyIndexes is store.Indexes<Text, BusyTime> {
  fn add_keys(edit self, _id: Text, busy: BusyTime) { @dancer.add(busy.dancer_id) }
}

pub data RehearsalIndexes { day: store.Index<Date>, section: store.Index<Text> }

pub RehearsalIndexes is store.Indexes<Text, Rehearsal> {
  fn add_keys(edit self, _id: Text, rehearsal: Rehearsal) {
    @day.add(rehearsal.slot.day)
    @section.add(rehearsal.section_id)
  }
}

pub type State {
  pub company: Company = Company {},

  // By user id. Show these to others, and not email addresses.
  pub names: store.Table<Text, UserName> = store.Table(),
  pub leavers: store.Table<Text, Moment> = store.Table(),  // When each was disabled, by user id.
  pub pieces: store.Table<Text, Piece, store.InMemory, PieceIndexes> = store.Table(),
  pub sections: store.Table<Text, Section, store.InMemory, SectionIndexes> = store.Table(),
  pub rehearsals: store.Table<Text, Rehearsal, store.InMemory, RehearsalIndexes> = store.Table(),
  pub busy_times: store.Table<Text, BusyTime, store.InMemory, BusyIndexes> = store.Table(),

  // By the busy time's id. Planning needs to know when people are busy, but never why.
  pub busy_reasons: store.Table<Text, Private<Label>> = store.Table(),
}

pub State is store.Tables

pub fn State.name_of(self, user_id: Str) -> Text { @names.get(user_id) else "" }

pub fn State.choreographs(self, user_id: Str, piece_id: Str) -> Bool {
  @pieces.get(piece_id) is some(piece) and piece.choreographer_id == user_id
}

pub fn State.choreographs_section(self, user_id: Str, section_id: Str) -> Bool {
  @sections.get(section_id) is some(section) and @choreographs(user_id, section.piece_id)
}

pub fn State.piece_title(self, piece_id: Str) -> Text { @pieces.get(piece_id)?.title else "" }

pub fn State.show_day(self, piece_id: Str) -> Date? { @pieces.get(piece_id)?.show_day }

// A piece also counts as archived while its choreographer is gone.
pub fn State.is_archived(self, piece_id: Str) -> Bool {
  @pieces.get(piece_id) is some(piece)
    and (piece.is_archived or @leavers.has(piece.choreographer_id))
}

// Returns a section's rehearsals, with their ids.
pub fn State.rehearsals_of(self, section_id: Str) -> List<(Text, Rehearsal)> {
  claim every row in result {
    identical(@rehearsals.row(row.0), some(row.1)) and row.1.section_id == section_id
  }

  claim every id: Text {
    if @rehearsals.row(id)?.section_id == section_id { result.any(row => row.0 == id) }
  }

  claim result.all_distinct(row => row.0)

  @rehearsals.all_with_key(it => it.section, section_id).to_list()
}

// Returns a day's rehearsals, with their ids.
pub fn State.rehearsals_on(self, day: Date) -> List<(Text, Rehearsal)> {
  claim every row in result {
    identical(@rehearsals.row(row.0), some(row.1)) and row.1.slot.day == day
  }

  claim every id: Text {
    if @rehearsals.row(id)?.slot.day == day { result.any(row => row.0 == id) }
  }

  @rehearsals.all_with_key(it => it.day, day).to_list()
}

// Returns the rehearsals that overlap a slot, with their ids.
pub fn State.rehearsals_during(self, slot: Slot) -> List<(Text, Rehearsal)> {
  claim every row in result {
    identical(@rehearsals.row(row.0), some(row.1)) and row.1.slot.overlaps(slot)
  }

  claim every id: Text {
    if @rehearsals.row(id) is some(it) and it.slot.overlaps(slot) { result.any(row => row.0 == id) }
  }

  @rehearsals_on(slot.day).filter(row => row.1.slot.overlaps(slot))
}

pub fn State.rehearsal_ids_of(self, section_id: Str) -> List<Text> {
  claim every id: Text {
    result.has(id) == (@rehearsals.row(id)?.section_id == section_id)
  }

  @rehearsals.all_with_key(it => it.section, section_id).keys()
}

// Returns a piece's sections in their running order, with their ids.
pub fn State.sections_of(self, piece_id: Str) -> List<(Text, Section)> {
  order = @pieces.get(piece_id)?.running_order else []
  @sections_in(piece_id).sorted_by(((id, _)) => order.find(id) else order.size)
}

fn State.sections_in(self, piece_id: Str) -> List<(Text, Section)> {
  claim every row in result {
    identical(@sections.row(row.0), some(row.1)) and row.1.piece_id == piece_id
  }

  claim every id: Text {
    if @sections.row(id)?.piece_id == piece_id { result.any(row => row.0 == id) }
  }

  @sections.all_with_key(it => it.piece, piece_id).to_list()
}

// Returns the ids of those who dance in any of a piece's sections.
pub fn State.dancers_in(self, piece_id: Str) -> Set<Text> {
  claim every dancer_id: Text {
    result.has(dancer_id) == any id: Text {
      @sections.row(id) is some(it) and it.piece_id == piece_id and it.dancers.has(dancer_id)
    }
  }

  sections = @sections_in(piece_id)
  var ids = Set<Text>()
  for done, row in sections {
    invariant every id: Text {
      ids.has(id) == any i in 0..done { sections[i].1.dancers.has(id) }
    }

    ids.extend(row.1.dancers)
  }

  ids
}

// Returns what the studio's clock shows at this moment.
pub fn State.wall_time(self, at: Moment) -> WallTime { studio_clock.reading(@company.zone, at) }

// A rehearsal at such a time would count more minutes of practice than it ran for.
pub fn State.do_clocks_skip(self, slot: Slot) -> Bool {
  studio_clock.skipped_on(@company.zone, slot.day).any(it => it.overlaps(slot.span))
}

pub const database = saved_state.Database<State>.new()

// Users sign in with an email address that they've shown is theirs. Their session is in a cookie.
pub const store_options: saved_state.Options = saved_state.Options {
  members: members.Options {
    token_transport: :cookie,
    names: :confirmed_emails,
    // So that an admin who leaves can be removed by another. Any admin can then demote or disable
    // the rest, so say that in your README.
    top_role: Role.director.rank(),
  },
}

pub State is saved_state.Stored {
  keeps_members = true
  keeps_jobs = true
  staff_role = Role.choreographer.rank()  // The lowest rank for an export that takes `Staff`.

  // This runs after every change, whichever mutation or sign-up made it. If a rule is broken,
  // nothing is saved. Each `proved require` also shows that no mutation ever tries to break it.
  fn rules(before: State, after: State, edit tx: saved_state.Tx) {
    // A new table won't compile until it's listed here. Give it a rule in rules.stet.
    State {
      company,
      names,
      leavers,
      busy_reasons,
      pieces: _,
      sections: _,
      rehearsals: _,
      busy_times: _,
    } = after

    now = after.wall_time(tx.now)

    is_company_same =
      company == before.company and leavers.all_changes(before.leavers, (_, _, _) => false)
    kept_company = tx.keeps_rule(
      "only the director changes the company",
      is_company_same or tx.role >= Role.director.rank(),
    )
    proved require kept_company

    only_own_name = names.all_changes(before.names, (member_id, _, _) => member_id == tx.user_id)
    kept_names = tx.keeps_rule(
      "only a choreographer can set someone else's name",
      only_own_name or tx.role >= Role.choreographer.rank(),
    )
    proved require kept_names

    only_own_reasons = busy_reasons.all_old_rows(before.busy_reasons, it => it.owner == tx.user_id)
      and busy_reasons.all_new_values(before.busy_reasons, it => it.owner, id => id == tx.user_id)
    tx.guard_rule("only you can change your reasons for being busy", only_own_reasons)

    follows_casts = do_calls_follow_casts(before, after, now)
    tx.guard_rule("whoever is made essential is called to the upcoming rehearsals", follows_casts)

    follows_zone = do_calls_follow_zone(before, after, tx.now)
    tx.guard_rule("a new time zone leaves no rehearsal without an essential dancer", follows_zone)

    // Those three are proved as well, given the links between rows that `invariants` establishes.
    if not tx.skips_proof {
      proved require if is_linked_up(before) { only_own_reasons }
      proved require if is_linked_up(before) { follows_casts }
      proved require if is_linked_up(before) { keeps_essentials_called(before, after, tx.now) }
      proved require if is_linked_up(before) { follows_zone }
    }

    kept_busy_times = tx.keeps_rule(
      "only you can change your busy times",
      are_busy_times_own(before, after, tx.user_id),
    )
    proved require kept_busy_times

    kept_pieces = tx.keeps_rule(
      "only its choreographer changes a piece or its sections",
      are_pieces_own(before, after, tx.user_id) and are_sections_own(before, after, tx.user_id),
    )
    proved require kept_pieces

    kept_casts = tx.keeps_rule(
      "someone who is only a dancer brings nobody new into a piece",
      tx.role >= Role.choreographer.rank() or is_nobody_brought_in(before, after),
    )
    proved require kept_casts

    kept_rehearsals = tx.keeps_rule(
      "only a section's choreographer changes its rehearsals",
      are_rehearsals_own(before, after, tx.user_id),
    )
    proved require kept_rehearsals

    kept_attendance = tx.keeps_rule(
      "only its choreographer records attendance, once a rehearsal has begun",
      is_attendance_own(before, after, tx.user_id, now),
    )
    proved require kept_attendance

    kept_essentials = tx.keeps_rule(
      "a section is never booked without its essential dancers",
      are_essentials_called(before, after),
    )
    proved require kept_essentials

    kept_essentials_free = tx.keeps_rule(
      "whoever is made essential can come to the upcoming rehearsals",
      are_new_essentials_free(before, after, now),
    )
    proved require kept_essentials_free

    kept_somebody = tx.keeps_rule(
      "a rehearsal always calls at least one dancer",
      is_somebody_called(before, after),
    )
    proved require kept_somebody

    kept_free_time = tx.keeps_rule(
      "nobody is called for a time when they're busy",
      is_nobody_called_while_busy(before, after),
    )
    proved require kept_free_time

    // These two aren't invariants, since a later sheet may mark someone present beside a call or
    // beside minutes that are already saved.
    kept_in_one_place = tx.keeps_rule(
      "nobody is called away from a rehearsal that they're marked present at",
      is_nobody_double_booked(before, after, :calls_and_attendance),
    )
    proved require kept_in_one_place

    kept_spare_minutes = tx.keeps_rule(
      "whoever comes uncalled is only given minutes outside their other rehearsals",
      do_uncalled_minutes_fit(before, after),
    )
    proved require kept_spare_minutes

    // So nobody is given more minutes than their rehearsals cover, as coverage.stet shows.
    if not tx.skips_proof {
      proved require coverage.follows_the_rules(before, after)
    }

    kept_calls_in_cast = tx.keeps_rule(
      "whoever is newly called is in the cast, and still in the company",
      are_new_calls_cast(before, after),
    )
    proved require kept_calls_in_cast

    kept_attendees_in_cast = tx.keeps_rule(
      "whoever is marked present was called, or is in the cast",
      are_attendees_cast(before, after),
    )
    proved require kept_attendees_in_cast

    kept_outcomes = tx.keeps_rule(
      "a rehearsal that was held or canceled stays so, for as long as its section lasts",
      are_outcomes_final(before, after),
    )
    proved require kept_outcomes

    kept_bookings = tx.keeps_rule(
      "a rehearsal is booked ahead, never moves, and keeps its calls once it isn't upcoming",
      are_bookings_fixed(before, after, tx.user_id, now),
    )
    proved require kept_bookings

    kept_until_ended = tx.keeps_rule(
      "a rehearsal isn't deleted until it has ended",
      are_only_ended_removed(before, after, now),
    )
    proved require kept_until_ended
  }

  // This also runs on all the rows when a new release starts.
  fn invariants(before: State, after: State, edit checks: saved_state.Checks) {
    kept_apart = checks.keeps_rule(
      "nobody is called to two rehearsals at once",
      is_nobody_double_booked(before, after, :calls),
    )
    proved require kept_apart

    // A start has an empty `before`, and tests every row. That each change keeps it so is proved.
    is_linked = before.names.size() > 0 or are_all_rows_linked(after)
    checks.guard_rule(
      "a rehearsal's section exists, and a reason has the same owner as its busy time",
      is_linked,
    )
    proved require if is_linked_up(before) and is_linked and checks.have_passed() {
      is_linked_up(after)
    }
  }
}
