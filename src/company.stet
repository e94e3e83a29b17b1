// The company's name, and the time zone of its studios.
import calls { Edit }
import tzdata
import server/backend { Staff, Tx }
import ../share/times { WallTime }
import ./access
import ./rows { Company, Title }
import ./state { State }

pub data CompanyDetails { name: Title, zone: Text? }

pub fn details_of(db: State) -> CompanyDetails {
  CompanyDetails { name: db.company.name, zone: db.company.zone }
}

export query zones(_: Staff, _db: State) -> List<Text> { tzdata.names() }

export mutation update(
  staff: Staff,
  edit db: State,
  edit tx: Tx,
  change: Edit<CompanyDetails>,
) -> CompanyDetails {
  access.check_director(staff)
  details = change.over(details_of(db))
  if details.zone is some(name) and tzdata.load(name) is none {
    fail calls.invalid("Choose a time zone from the list.", field: "zone")
  }

  earlier = db.wall_time(tx.now)
  db.company = Company { name: details.name, zone: details.zone }
  now = db.wall_time(tx.now)
  if db.rehearsals.all().keys().any(id => comes_back_stale(db, id, earlier, now)) {
    fail calls.invalid(
      "That would turn the clock back to before a rehearsal whose people have changed since it began. Try again later, once that time has passed there too.",
      field: "zone",
    )
  }

  details
}

// Once a rehearsal has begun, it stops following its cast and isn't canceled if its leader leaves.
// So it may not be fit to be upcoming again.
fn comes_back_stale(db: State, id: Str, earlier: WallTime, now: WallTime) -> Bool {
  rehearsal = db.rehearsals.get(id) else return false
  if rehearsal.is_upcoming(earlier) or not rehearsal.is_upcoming(now) { return false }
  section = db.sections.get(rehearsal.section_id) else panic("rehearsals go with their section")
  db.leavers.has(rehearsal.leader_id)
    or section.essential.any(it => not rehearsal.called.has(it))
    or rehearsal.called.any(it => not section.dancers.has(it))
}
