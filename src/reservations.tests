// These scenes call the server directly, as anyone could.
import tasks
import server/scenarios { anonymous, kill, start, wait }
import ./main { play }
import ./people
import ./runs
import ./helpers/accounts { invited, joined }
import ./helpers/outback { Outback }
import ./helpers/samples { crates }

with scenarios

test "a reservation fits entirely or is refused, and a refused change keeps the old one" {
  play(() => {
    out = Outback()
    _ = out.bo.send(out.reserve(out.brolga, crates(5, 3)))
    expect out.ann.send(out.reserve(out.mulga, crates(4, 6))) fails e
      and e.message.contains("room for 3 chilled crates, not 4")
    expect out.load() == (5, 3)

    _ = out.ann.send(out.reserve(out.mulga, crates(3, 9)))
    expect out.ann.send(out.reserve(out.mulga, crates(3, 10), was: crates(3, 9))) fails e
      and e.message.contains("room for 9 dry crates, not 10")
    expect out.load() == (8, 12)
    expect out.ann.send(Server.runs.sheet(out.run)).entries[0].order == crates(3, 9)
  })
}

test "on a full truck, a station can trade its own dry rows for chilled ones" {
  play(() => {
    out = Outback()
    _ = out.bo.send(out.reserve(out.brolga, crates(5, 3)))
    _ = out.ann.send(out.reserve(out.mulga, crates(3, 9)))
    _ = out.ann.send(out.reserve(out.mulga, crates(11, 1), was: crates(3, 9)))
    expect out.load() == (16, 4)
  })
}

test "room that's given up is free again, but not from a screen that's out of date" {
  play(() => {
    out = Outback()
    _ = out.ann.send(out.reserve(out.mulga, crates(4, 16)))
    expect out.ann.send(out.give_up(out.mulga, crates(1, 1))) fails e
      and e.code == "changed_elsewhere"
    out.ann.send(out.give_up(out.mulga, crates(4, 16)))
    _ = out.bo.send(out.reserve(out.brolga, crates(20, 0)))
    expect out.load() == (20, 0)
  })
}

test "a reservation needs a crate, a run and a station" {
  play(() => {
    out = Outback()
    expect out.ann.send(out.reserve(out.mulga, crates(0, 0, "Soon"))) fails e
      and e.message == "A reservation needs at least one crate."
    expect out.keeper.send(out.reserve("gone", crates(1, 0))) fails e and e.kind is :not_found
    elsewhere = Outback { ..out, run: "gone" }
    expect out.ann.send(elsewhere.reserve(out.mulga, crates(1, 0))) fails e and e.kind is :not_found
  })
}

test "only a station's own people and the keeper can touch its reservation" {
  play(() => {
    out = Outback()
    _ = out.keeper.send(out.reserve(out.mulga, crates(2, 2)))
    change = out.reserve(out.mulga, crates(1, 0), was: crates(2, 2))
    giving_up = out.give_up(out.mulga, crates(2, 2))
    for stranger in [copy out.bo, joined("mal")] {
      expect stranger.send(change) fails e and e.kind is :forbidden
      expect stranger.send(giving_up) fails e and e.kind is :forbidden
      expect stranger.send(Server.runs.sheet(out.run)).entries.is_empty()
    }

    expect anonymous().send(change) fails e and e.kind is :signed_out
    _ = out.ann.send(change)
  })
}

test "someone who leaves a station leaves its reservation behind" {
  play(() => {
    out = Outback()
    (cy, cy_id) = invited("cy", station_id: out.mulga)
    _ = cy.send(out.reserve(out.mulga, crates(2, 2)))
    out.keeper.send(Server.people.set_station(cy_id, none))
    expect cy.send(Server.runs.sheet(out.run)).entries.is_empty()
    expect cy.send(out.reserve(out.mulga, crates(1, 0), was: crates(2, 2))) fails e
      and e.kind is :forbidden
    expect out.ann.send(Server.runs.sheet(out.run)).entries[0].saved_by == "cy"
  })
}

test "when chilled and dry crates race for the last row, exactly one gets it" {
  play(() => {
    out = Outback()
    _ = out.ann.send(out.reserve(out.mulga, crates(8, 8)))
    simulate(only: [], () => {
      racers = [
        (copy out.ann, out.reserve(out.mulga, crates(9, 8), was: crates(8, 8))),
        (copy out.bo, out.reserve(out.brolga, crates(0, 1))),
      ]
      won = tasks.map_index(2, i => racers[i].0.post_call(racers[i].1).status() == 200)
      expect won[0] != won[1]
      expect out.load() == if won[0] { (9, 8) } else { (8, 9) }
    })
  })
}

test "a reservation is saved once, through a crash, a failing disk and a restart" {
  play(() => {
    out = Outback()
    same_call = out.ann.with_header("idempotency-key", "first-reservation")
    _ = simulate(() => same_call.post_call(out.reserve(out.mulga, crates(5, 3))))
    _ = same_call.send(out.reserve(out.mulga, crates(5, 3)))
    kill()
    start([])
    expect out.load() == (5, 3)
  })
}

test "a reservation shows who last saved it, and when" {
  play(() => {
    out = Outback()
    _ = out.ann.send(out.reserve(out.mulga, crates(2, 2)))
    first = out.ann.send(Server.runs.sheet(out.run)).entries[0]
    wait(1h)
    _ = out.keeper.send(out.reserve(out.mulga, crates(2, 3), was: crates(2, 2)))
    second = out.ann.send(Server.runs.sheet(out.run)).entries[0]
    expect first.saved_by == "ann" and second.saved_by == "Admin"
    expect 1h <= second.saved_at - first.saved_at < 61m
  })
}
