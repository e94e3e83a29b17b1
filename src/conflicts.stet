// Who is called to a rehearsal, and has since become busy or left.
import json { Json }
import ../share/names { with_address }
import ../share/times { WallTime }
import ./access
import ./diary { Absences, absences_of_all }
import ./namesakes { Viewer }
import ./rows { Rehearsal, Section }
import ./sections { cast_members }
import ./state { State }

// `label` is their name, with their address if the choreographer needs that to tell who it is.
pub data Conflict { key id: Text, label: Text, is_essential: Bool }

// Replies call it "name", which a page from before an upgrade still expects.
pub Conflict is Json { label as "name" }

// Reads the absences that `conflicts_in` needs, once for a whole list of rehearsals.
pub fn absences_for_conflicts(
  db: State,
  viewer: Viewer,
  rehearsals: [(Text, Rehearsal)],
  now: WallTime,
) -> Map<Text, Absences> {
  absences_of_all(db, rehearsals.flat_map(row => watched_by(db, viewer.id, row.1, now)))
}

// A dancer is only told about themselves.
pub fn conflicts_in(
  db: State,
  viewer: Viewer,
  absences: Map<Text, Absences>,
  rehearsal: Rehearsal,
  section: Section,
  now: WallTime,
) -> List<Conflict> {
  claim every it in result {
    it.id == viewer.id or db.choreographs_section(viewer.id, rehearsal.section_id)
  }

  watched = watched_by(db, viewer.id, rehearsal, now)
  away = watched.filter(id => absences[id].clash_with(rehearsal.slot))
  if away.is_empty() { return [] }

  addresses = if db.choreographs(viewer.id, section.piece_id) {
    viewer.addresses_among(db, rehearsal.called + section.dancers)
  } else {
    Map()
  }

  cast_members(db, section, away).map(it => Conflict {
    id: it.id,
    label: with_address(it.name, addresses.get(it.id)),
    is_essential: it.is_essential,
  })
}

// A conflict stops mattering once a rehearsal is canceled, has its sheet or has ended.
fn watched_by(db: State, user_id: Str, rehearsal: Rehearsal, now: WallTime) -> List<Text> {
  if rehearsal.outcome is not :booked or rehearsal.slot.has_ended(now) { return [] }
  access.warned_about(db, user_id, rehearsal)
}
