import server/scenarios
import ../share/times { march, time_at }
import ./helpers { once, set_clock, weekly }
import ./main { play }
import ./troupe { choreographer, dancer }
import ./week

fn days_covered(details: BusyDetails) -> List<Int> {
  busy = checked_busy_time("ann", details)
  march(1).through(march(31)).filter(date => busy.falls_on(date)).map(date => Int(date.day))
}

test "a busy time covers just its days, including the first and the last" {
  class = weekly([2, 4], "10:00", "11:00")
  expect days_covered(class) == [2, 4, 9, 11, 16, 18, 23, 25, 30]
  expect days_covered(BusyDetails { ..class, first_day: march(4), last_day: march(11) })
    == [4, 9, 11]
  exam = once(5, "10:00", "11:00")
  expect days_covered(exam) == [5]
  expect days_covered(BusyDetails { ..exam, weekdays: [1], last_day: march(7) }) == [5, 6, 7]
}

expect checked_span(once(5, "22:00", "00:00")) == Span { from: 1320, to: 1440 }
expect checked_span(BusyDetails { ..once(5, "12:00", "11:00"), is_all_day: true }) == whole_day

test "a mistake in a busy time is explained" with scenarios {
  play(() => {
    ann = dancer("Ann").client
    set_clock(march(2), "09:00")
    mistakes = [
      (once(5, "11:00", "10:00"), "It has to end after it starts, by midnight."),
      (weekly([], "10:00", "11:00"), "Choose at least one day of the week."),
      (once(1, "10:00", "11:00"), "That date has already passed."),
      (
        BusyDetails { ..once(5, "10:00", "11:00"), last_day: march(4) },
        "The last day can't be before the first.",
      ),
    ]
    for (details, message) in mistakes {
      expect ann.send(Server.busy.add(details)) fails e and e.message == message
    }
  })
}

test "nobody else can list, change or delete a dancer's busy time" with scenarios {
  play(() => {
    (ann, mara) = (dancer("Ann").client, choreographer("Mara").client)
    therapy = once(2, "10:00", "11:00", "Therapy")
    ann.send(Server.busy.add(therapy))
    entry = copy ann.send(Server.busy.mine())[0]
    expect entry.details == therapy and mara.send(Server.busy.mine()).is_empty()
    change = Edit.of(therapy, once(3, "10:00", "11:00"))
    expect mara.send(Server.busy.update(entry.id, change)) fails e and e.kind is :not_found
    expect mara.send(Server.busy.delete(Seen.of(entry))) fails e and e.kind is :not_found
  })
}

test "a person has up to 200 busy times, and adding one clears just their own from past weeks"
    with scenarios {
  set_time_limit(2m)
  play(() => {
    (ann, bo) = (dancer("Ann").client, dancer("Bo").client)
    bo.send(Server.busy.add(once(7, "10:00", "11:00", "Bo's")))
    for day in [7, 7, 8] + List.filled(197, 20) {
      ann.send(Server.busy.add(once(day, "10:00", "11:00")))
    }

    one_more = Server.busy.add(once(20, "12:00", "13:00"))
    expect ann.send(one_more) fails e and e.message == "You can have up to 200 busy times."
    set_clock(march(10), "09:00")
    ann.send(one_more)
    ann.send(one_more)
    expect ann.send(one_more) fails e and e.message == "You can have up to 200 busy times."
    expect ann.send(Server.week.mine(march(7))).map(it => it.entries.size)[..2] == [0, 1]
    expect bo.send(Server.week.mine(march(7)))[0].entries.map(it => it.label) == ["Bo's"]
  })
}
