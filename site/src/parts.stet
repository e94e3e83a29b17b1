// Small views that several screens share.
import locale
import ../../share/times { Span }
import ../../src/rehearsals { RehearsalInfo, Status }
import ../../src/sections { CastMember }

// `label` is shown in place of their name, where that may need an address.
pub view DancerChip(
  member: CastMember,
  label: Text? = none,
  is_away: Bool = false,
  children: view(),
) {
  <span class="dancer" class.away={is_away} class.essential={member.is_essential}>
    {label else member.name}
    if member.is_essential { <Star/> }
    children()
  </span>
}

pub view Star() {
  <span class="star" role="img" aria-label="essential">" ★"</span>
}

pub view StatusBadge(status: Status) {
  <span
    class="badge"
    class.primary={status is :upcoming | :under_way}
    class.warning={status is :unrecorded}
    class.success={status is :held}
  >
    {status.label}
  </span>
}

pub fn conflict_warning(rehearsal: RehearsalInfo) -> Text? {
  if rehearsal.conflicts.is_empty() { return none }
  if not rehearsal.is_mine { return "You're busy then. Talk to {rehearsal.leader}." }
  names =
    rehearsal.conflicts.map(it => if it.is_essential { "{it.label} (essential)" } else { it.label })
  "{locale.list(names)} can no longer come."
}

pub fn percent(minutes: Int, whole: Span) -> F64 { F64(minutes * 100) / F64(whole.length()) }
