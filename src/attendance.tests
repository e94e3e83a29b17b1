import server/scenarios { wait }
import ../share/times { on_march }
import ./booking { booked }
import ./main { play }
import ./progress
import ./troupe { Member, Troupe, director, gather }

with scenarios

// Records that just these dancers came, each for so many minutes.
pub fn attend(leader: Member, id: Str, came: [(Member, Int)]) {
  saved = leader.client.send(Server.attendance.sheet(id))
  marks = came.map(((member, minutes)) => Mark {
    dancer_id: member.id,
    name: "",
    is_present: true,
    minutes,
  })

  _ = leader.client.send(Server.attendance.record(id, Edit.of(saved, marks)))
}

// Gives what each dancer has practiced in each section, as in "Ann 60, Bo 0".
pub fn practice_seen_by(member: Member, piece_id: Str) -> List<Text> {
  member.client.send(Server.progress.of_piece(piece_id)).map(section => {
    section.dancers.map(it => "{it.member.name} {it.practiced}").join(", ")
  })
}

test "minutes count only for those who came, in that section, and a correction replaces them" {
  play(() => {
    Troupe { mara, ann, bo, cy, undertow, opening, .. } = gather()
    first = booked(mara, opening, on_march(1, "10:00", "11:00"), [ann, bo, cy])
    second = booked(mara, opening, on_march(1, "11:00", "11:30"), [ann])
    wait(3h)
    expect practice_seen_by(mara, undertow) == ["Ann 0, Bo 0, Cy 0", "Bo 0, Cy 0"]
    attend(mara, first, [(ann, 60), (bo, 45)])
    attend(mara, second, [(ann, 30), (cy, 10)])
    expect practice_seen_by(mara, undertow) == ["Ann 90, Bo 45, Cy 10", "Bo 0, Cy 0"]
    attend(mara, first, [(ann, 60)])
    expect practice_seen_by(mara, undertow) == ["Ann 90, Bo 0, Cy 10", "Bo 0, Cy 0"]
    expect practice_seen_by(cy, undertow) == ["Cy 10", "Cy 0"]
  })
}

test "not a dancer, another choreographer or the director can read or record attendance" {
  play(() => {
    Troupe { mara, theo, ann, opening, .. } = gather()
    id = booked(mara, opening, on_march(1, "10:00", "11:00"), [ann])
    wait(2h)
    saved = mara.client.send(Server.attendance.sheet(id))
    change = Edit.of(saved, saved.map(mark => Mark { ..mark, is_present: true }))
    for member in [copy ann, theo, director()] {
      kind: calls.CallErrorKind = if member.id == ann.id { :forbidden } else { :not_found }
      expect member.client.send(Server.attendance.sheet(id)) fails e and e.kind == kind
      expect member.client.send(Server.attendance.record(id, change)) fails e and e.kind == kind
    }
  })
}

test "attendance has to be possible" {
  play(() => {
    Troupe { mara, theo, ann, opening, .. } = gather()
    id = booked(mara, opening, on_march(1, "10:00", "11:00"), [ann])
    canceled = booked(mara, opening, on_march(1, "09:30", "10:00"), [ann])
    mara.client.send(Server.booking.cancel(canceled))
    wait(59m)
    expect attend(mara, id, [(ann, 60)]) fails e
      and e.message == "You can record attendance once the rehearsal has begun."
    wait(1m)
    expect attend(mara, canceled, [(ann, 30)]) fails e
      and e.message == "That rehearsal was canceled."
    for minutes in [-5, 0, 61] {
      expect attend(mara, id, [(ann, minutes)]) fails e
        and e.message == "Enter from 1 to 60 minutes for Ann."
    }

    expect attend(mara, id, [(theo, 60)]) fails e
      and e.message == "Only this section's dancers can be marked present."
    attend(mara, id, [(ann, 60)])
    expect mara.client.send(Server.booking.cancel(id)) fails e
      and e.message == "Its attendance has been recorded, so it can't be canceled."
  })
}

test "a sheet that's out of date can't overwrite a newer one" {
  play(() => {
    Troupe { mara, ann, undertow, opening, .. } = gather()
    id = booked(mara, opening, on_march(1, "10:00", "11:00"), [ann])
    wait(2h)
    stale = mara.client.send(Server.attendance.sheet(id))
    attend(mara, id, [(ann, 20)])
    change = Edit.of(stale, stale.map(mark => Mark { ..mark, is_present: true }))
    expect mara.client.send(Server.attendance.record(id, change)) fails _
    expect practice_seen_by(mara, undertow)[0] == "Ann 20, Bo 0, Cy 0"
  })
}
