// What the server saves, and how rows are looked up. They're held in memory, and each change is
// synced to a log on disk before the reply is sent.
import time { Date }
import server/members
import server/private_rows { Private }
import server/saved_state
import server/store
import ../share/times { Slot, WallTime }
import ./coverage
import ./guards
import ./roles { Role }
import ./rows { BusyTime, Company, Label, Piece, Rehearsal, Section, UserName }
import ./rules { has_no_new_clash_check, is_linked_up, is_linked_up_check }
import ./studio_clock

// ## Indexes

pub data PieceIndexes { choreographer: store.Index<Text> }

pub PieceIndexes is store.Indexes<Text, Piece> {
  fn add_keys(edit self, _id: Text, piece: Piece) { @choreographer.add(piece.choreographer_id) }
}

pub data SectionIndexes { piece: store.Index<Text>, dancer: store.Index<Text> }

pub SectionIndexes is store.Indexes<Text, Section> {
  fn add_keys(edit self, _id: Text, section: Section) {
    claim every id: Text {
      @piece.has(id) == ((old @piece).has(id) or id == section.piece_id)
    }

    @piece.add(section.piece_id)
    for dancer_id in section.dancers { @dancer.add(dancer_id) }
  }
}

pub data BusyIndexes { dancer: store.Index<Text> }

pub BusyIndexes is store.Indexes<Text, BusyTime> {
  fn add_keys(edit self, _id: Text, busy: BusyTime) { @dancer.add(busy.dancer_id) }
}

pub data RehearsalIndexes { day: store.Index<Date>, section: store.Index<Text> }

pub RehearsalIndexes is store.Indexes<Text, Rehearsal> {
  fn add_keys(edit self, _id: Text, rehearsal: Rehearsal) {
    @day.add(rehearsal.slot.day)
    @section.add(rehearsal.section_id)
  }
}

// ## Tables

pub type State {
  pub company: Company = Company {},

  // By user id. Show these to others, and not email addresses.
  pub names: store.Table<Text, UserName> = store.Table(),
  pub leavers: store.Table<Text, Moment> = store.Table(),  // When each was disabled, by user id.
  pub pieces: store.Table<Text, Piece, store.InMemory, PieceIndexes> = store.Table(),
  pub sections: store.Table<Text, Section, store.InMemory, SectionIndexes> = store.Table(),
  pub rehearsals: store.Table<Text, Rehearsal, store.InMemory, RehearsalIndexes> = store.Table(),
  pub busy_times: store.Table<Text, BusyTime, store.InMemory, BusyIndexes> = store.Table(),

  // By the busy time's id. Planning needs to know when people are busy, but never why.
  pub busy_reasons: store.Table<Text, Private<Label>> = store.Table(),
}

pub State is store.Tables

// ## Lookups

pub fn State.name_of(self, user_id: Str) -> Text { @names.get(user_id) else "" }

pub fn State.choreographs(self, user_id: Str, piece_id: Str) -> Bool {
  @pieces.get(piece_id) is some(piece) and piece.choreographer_id == user_id
}

pub fn State.choreographs_section(self, user_id: Str, section_id: Str) -> Bool {
  @sections.get(section_id) is some(section) and @choreographs(user_id, section.piece_id)
}

pub fn State.piece_title(self, piece_id: Str) -> Text { @pieces.get(piece_id)?.title else "" }

pub fn State.show_day(self, piece_id: Str) -> Date? { @pieces.get(piece_id)?.show_day }

// A piece also counts as archived while its choreographer is gone.
pub fn State.is_archived(self, piece_id: Str) -> Bool {
  @pieces.get(piece_id) is some(piece)
    and (piece.is_archived or @leavers.has(piece.choreographer_id))
}

// Returns a section's rehearsals, with their ids.
pub fn State.rehearsals_of(self, section_id: Str) -> List<(Text, Rehearsal)> {
  claim every row in result {
    identical(@rehearsals.row(row.0), some(row.1)) and row.1.section_id == section_id
  }

  claim every id: Text {
    if @rehearsals.row(id)?.section_id == section_id { result.any(row => row.0 == id) }
  }

  claim result.all_distinct(row => row.0)

  @rehearsals.all_with_key(it => it.section, section_id).to_list()
}

// Returns a day's rehearsals, with their ids.
pub fn State.rehearsals_on(self, day: Date) -> List<(Text, Rehearsal)> {
  claim every row in result {
    identical(@rehearsals.row(row.0), some(row.1)) and row.1.slot.day == day
  }

  claim every id: Text {
    if @rehearsals.row(id)?.slot.day == day { result.any(row => row.0 == id) }
  }

  @rehearsals.all_with_key(it => it.day, day).to_list()
}

// Returns the rehearsals that overlap a slot, with their ids.
pub fn State.rehearsals_during(self, slot: Slot) -> List<(Text, Rehearsal)> {
  claim every row in result {
    identical(@rehearsals.row(row.0), some(row.1)) and row.1.slot.overlaps(slot)
  }

  claim every id: Text {
    if @rehearsals.row(id) is some(it) and it.slot.overlaps(slot) { result.any(row => row.0 == id) }
  }

  @rehearsals_on(slot.day).filter(row => row.1.slot.overlaps(slot))
}

pub fn State.rehearsal_ids_of(self, section_id: Str) -> List<Text> {
  claim every id: Text {
    result.has(id) == (@rehearsals.row(id)?.section_id == section_id)
  }

  @rehearsals.all_with_key(it => it.section, section_id).keys()
}

// Returns a piece's sections in their running order, with their ids.
pub fn State.sections_of(self, piece_id: Str) -> List<(Text, Section)> {
  order = @pieces.get(piece_id)?.running_order else []
  @sections_in(piece_id).sorted_by(((id, _)) => order.find(id) else order.size)
}

fn State.sections_in(self, piece_id: Str) -> List<(Text, Section)> {
  claim every row in result {
    identical(@sections.row(row.0), some(row.1)) and row.1.piece_id == piece_id
  }

  claim every id: Text {
    if @sections.row(id)?.piece_id == piece_id { result.any(row => row.0 == id) }
  }

  @sections.all_with_key(it => it.piece, piece_id).to_list()
}

// Returns the ids of those who dance in any of a piece's sections.
pub fn State.dancers_in(self, piece_id: Str) -> Set<Text> {
  claim every dancer_id: Text {
    result.has(dancer_id) == any id: Text {
      @sections.row(id) is some(it) and it.piece_id == piece_id and it.dancers.has(dancer_id)
    }
  }

  sections = @sections_in(piece_id)
  var ids = Set<Text>()
  for done, row in sections {
    invariant every id: Text {
      ids.has(id) == any i in 0..done { sections[i].1.dancers.has(id) }
    }

    ids.extend(row.1.dancers)
  }

  ids
}

// Returns what the studio's clock shows at this moment.
pub fn State.wall_time(self, at: Moment) -> WallTime { studio_clock.reading(@company.zone, at) }

// A rehearsal at such a time would count more minutes of practice than it ran for.
pub fn State.do_clocks_skip(self, slot: Slot) -> Bool {
  studio_clock.skipped_on(@company.zone, slot.day).any(it => it.overlaps(slot.span))
}

// ## The store

pub const database = saved_state.Database<State>.new()

// Users sign in with an email address that they've shown is theirs. Their session is in a cookie.
pub const store_options: saved_state.Options = saved_state.Options {
  members: members.Options {
    token_transport: :cookie,
    names: :confirmed_emails,
    // So that an admin who leaves can be removed by another. Any admin can then demote or disable
    // the rest, so say that in your README.
    top_role: Role.director.rank(),
  },
}

pub State is saved_state.Stored {
  keeps_members = true
  keeps_jobs = true
  staff_role = Role.choreographer.rank()  // The lowest rank for an export that takes `Staff`.

  // This runs after every change, whichever mutation or sign-up made it.
  fn rules(before: State, after: State, edit tx: saved_state.Tx) {
    // A new table won't compile until it's listed here. Give it a rule in guards.stet.
    State {
      company: _,
      names: _,
      leavers: _,
      busy_reasons: _,
      pieces: _,
      sections: _,
      rehearsals: _,
      busy_times: _,
    } = after

    now = after.wall_time(tx.now)
    guards.guard_company(before, after, edit tx)
    guards.guard_busy_times(before, after, edit tx)
    guards.guard_pieces(before, after, edit tx)
    guards.guard_essential_dancers(before, after, edit tx, now)
    guards.guard_calls(before, after, edit tx)
    guards.guard_overlaps(before, after, edit tx)
    guards.guard_attendance(before, after, edit tx, now)
    guards.guard_history(before, after, edit tx, now)

    // So nobody is given more minutes than their rehearsals cover, as coverage.stet shows. The
    // guards' own `proved require` lines only reach the mutations because this function has one
    // too.
    if not tx.skips_proof {
      proved require coverage.follows_the_rules(before, after)
    }
  }

  // This also runs on all the rows when a new release starts.
  fn invariants(before: State, after: State, edit checks: saved_state.Checks) {
    kept_apart = checks.keeps_rule(
      "nobody is called to two rehearsals at once",
      has_no_new_clash_check(before, after, :calls),
    )
    proved require kept_apart

    // A start has an empty `before`, and tests every row. That each change keeps it so is proved.
    is_linked = before.names.size() > 0 or is_linked_up_check(after)
    checks.guard_rule(
      "a rehearsal's section exists, and a reason has the same owner as its busy time",
      is_linked,
    )
    proved require if is_linked_up(before) and is_linked and checks.have_passed() {
      is_linked_up(after)
    }
  }
}
