// Where an upcoming rehearsal's choreographer releases dancers from its call, and calls others.
import ../../src/booking
import ../../src/rehearsals { RehearsalInfo, Uncalled }
import ../../src/sections { CastMember }
import ./namesakes { labels_for }
import ./parts { DancerChip, conflict_warning }

pub view CallEditor(rehearsal: RehearsalInfo) {
  live rest = Server.rehearsals.uncalled(rehearsal.id)
  live cast = rehearsal.called + (@rest else []).map(it => it.member)

  // They're sorted so that the addresses stay up when a dancer moves to the other list.
  live labels = labels_for(@cast.map(it => it.id).sorted())

  fn labeled(member: CastMember) -> CastMember {
    CastMember { ..member, name: @labels.label(member.id, member.name) }
  }

  <Conflicts rehearsal={rehearsal}/>
  <Called rehearsal_id={rehearsal.id} members={rehearsal.called.map(it => labeled(it))}/>
  if @rest is some(rest) and not rest.is_empty() {
    <NotCalled
      rehearsal_id={rehearsal.id}
      dancers={rest.map(it => Uncalled { ..it, member: labeled(it.member) })}
    />
  }
}

view Conflicts(rehearsal: RehearsalInfo) {
  warning = conflict_warning(rehearsal) else return
  ids = rehearsal.conflicts.filter(it => not it.is_essential).map(it => it.id)

  <div class="row compact conflicts">
    <p class="alert warning">{warning}</p>
    if not ids.is_empty() {
      <button on.click={await Server.booking.release(rehearsal.id, ids)}>
        if ids.size == rehearsal.conflicts.size {
          "Release them"
        } else {
          "Release those who aren't essential"
        }
      </button>
    }
  </div>
}

view Called(rehearsal_id: Str, members: [CastMember]) {
  <section class="compact">
    <h2>"Called"</h2>
    <ul class="list called">
      for member in members {
        <li>
          <div><DancerChip member={member}/></div>
          if member.is_essential {
            <span class="muted">"Essential, so can't be released"</span>
          } else {
            <button
              aria-label="Release {member.name}"
              on.click={await Server.booking.release(rehearsal_id, [member.id])}
            >
              "Release"
            </button>
          }
        </li>
      }
    </ul>
  </section>
}

view NotCalled(rehearsal_id: Str, dancers: [Uncalled]) {
  <section class="compact">
    <h2>"Not called"</h2>
    <ul class="list uncalled">
      for dancer in dancers key dancer.member.id {
        <li>
          <div>
            {dancer.member.name}
            <small>
              if dancer.is_free { "Free then" } else { "Not free then" }
            </small>
          </div>
          if dancer.is_free {
            <button
              aria-label="Call {dancer.member.name}"
              on.click={await Server.booking.call(rehearsal_id, dancer.member.id)}
            >
              "Call"
            </button>
          }
        </li>
      }
    </ul>
  </section>
}
