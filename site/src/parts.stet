// Small views that several screens share.
import ../../src/sections { CastMember }

pub view DancerChip(member: CastMember, children: view()) {
  <span class="dancer" class.essential={member.is_essential}>
    {member.name}
    if member.is_essential { <Star/> }
    children()
  </span>
}

pub view Star() {
  <span class="star" role="img" aria-label="essential">" ★"</span>
}
