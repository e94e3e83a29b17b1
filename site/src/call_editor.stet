// Where an upcoming rehearsal's choreographer releases dancers from its call, and calls others.
import ../../src/booking
import ../../src/rehearsals { RehearsalInfo, Uncalled }
import ../../src/sections { CastMember }
import ./namesakes { labels_for }
import ./parts { DancerChip, conflict_warning }

pub view CallEditor(rehearsal: RehearsalInfo) {
  live rest = Server.rehearsals.uncalled(rehearsal.id)
  live cast = rehearsal.called + (@rest else []).map(it => it.member)

  // They're sorted so that the addresses stay up when a dancer moves to the other list.
  live labels = labels_for(@cast.map(it => it.id).sorted())

  <Conflicts rehearsal={rehearsal}/>
  <section class="compact">
    <h2>"Called"</h2>
    <ul class="list called">
      for member in rehearsal.called {
        <CalledRow
          rehearsal_id={rehearsal.id}
          member={member}
          label={@labels.label(member.id, member.name)}
        />
      }
    </ul>
  </section>
  if @rest is some(rest) and not rest.is_empty() {
    <section class="compact">
      <h2>"Not called"</h2>
      <ul class="list uncalled">
        for dancer in rest key dancer.member.id {
          <UncalledRow
            rehearsal_id={rehearsal.id}
            dancer={dancer}
            label={@labels.label(dancer.member.id, dancer.member.name)}
          />
        }
      </ul>
    </section>
  }
}

view Conflicts(rehearsal: RehearsalInfo) {
  warning = conflict_warning(rehearsal) else return
  ids = rehearsal.conflicts.filter(it => not it.is_essential).map(it => it.id)

  <div class="row compact conflicts">
    <p class="alert warning">{warning}</p>
    if not ids.is_empty() {
      <button on.click={await Server.booking.release(rehearsal.id, ids)}>
        if ids.size == rehearsal.conflicts.size {
          "Release them"
        } else {
          "Release those who aren't essential"
        }
      </button>
    }
  </div>
}

view CalledRow(rehearsal_id: Str, member: CastMember, label: Str) {
  <li>
    <div><DancerChip member={member} label={label}/></div>
    if member.is_essential {
      <span class="muted">"Essential, so can't be released"</span>
    } else {
      <button
        aria-label="Release {label}"
        on.click={await Server.booking.release(rehearsal_id, [member.id])}
      >
        "Release"
      </button>
    }
  </li>
}

view UncalledRow(rehearsal_id: Str, dancer: Uncalled, label: Str) {
  <li>
    <div>
      {label}
      <small>
        if dancer.is_free { "Free then" } else { "Not free then" }
      </small>
    </div>
    if dancer.is_free {
      <button
        aria-label="Call {label}"
        on.click={await Server.booking.call(rehearsal_id, dancer.member.id)}
      >
        "Call"
      </button>
    }
  </li>
}
