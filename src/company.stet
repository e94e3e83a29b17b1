// The company's name, and the time zone of its studios.
import calls { Edit }
import tzdata
import server/backend { Staff }
import ./access
import ./rows { Company, Title }
import ./state { State }

pub data CompanyDetails { name: Title, zone: Text? }

pub fn details_of(db: State) -> CompanyDetails {
  CompanyDetails { name: db.company.name, zone: db.company.zone }
}

export query zones(_: Staff, _db: State) -> List<Text> { tzdata.names() }

export mutation update(
  staff: Staff,
  edit db: State,
  change: Edit<CompanyDetails>,
) -> CompanyDetails {
  access.check_director(staff)
  details = change.over(details_of(db))
  if details.zone is some(name) and tzdata.load(name) is none {
    fail calls.invalid("Choose a time zone from the list.", field: "zone")
  }

  db.company = Company { name: details.name, zone: details.zone }
  details
}
