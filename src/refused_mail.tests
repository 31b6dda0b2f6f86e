// Mails about a run that the relay refuses.
import server/scenarios { Behavior, checkpoint, set_peer, set_peer_behavior, wait }
import ./main { play }
import ./people
import ./helpers/accounts { id_of, invited }
import ./helpers/full_truck { FullTruck }
import ./helpers/mails { mails_to }

with scenarios

// From now on, the relay gives this answer when it's asked to take a mail for this person.
fn refuse(name: Str, status: Int) {
  set_peer_behavior("smtp", Behavior { response: :status(status), path: "{name}@example.com" })
}

fn is_being_tried(name: Str) -> Bool {
  since = checkpoint()
  wait(1h)
  not since.outgoing_calls("RCPT {name}@example.com").is_empty()
}

test "a mail goes once the relay is put right, and one to a bad address is dropped in the end" {
  play(() => {
    (out, since) = (FullTruck().out, checkpoint())
    out.keeper.send(Server.people.set_station(id_of(out.keeper, "bo"), out.brolga))
    set_peer("smtp", :status(550))
    out.keeper.send(out.calling_off("Rain."))
    wait(1m)
    expect out.not_emailed() == [out.brolga, out.mulga]

    set_peer("smtp", :ok)
    refuse("bo", 550)
    wait(1h)
    expect mails_to("ann", since).size == 1 and out.not_emailed() == [out.brolga]
    expect is_being_tried("bo")

    wait(118h)
    expect not is_being_tried("bo") and out.not_emailed() == [out.brolga]
    expect since.outgoing_calls("MAIL").size == 1
  })
}

// These say that the relay is closing, busy, full or confused, that it wants a login, and that the
// address or the mail is bad.
const refusals = [421, 450, 451, 452, 500, 501, 503, 530, 535, 550, 551, 552, 553, 554]

test "whatever the refusal, a mail is tried for three days, and no longer" {
  set_time_limit(3m)
  (status, is_mended_in_time) = (refusals[each(0..refusals.size)], each(true, false))
  play(() => {
    (out, since) = (FullTruck().out, checkpoint())
    set_peer("smtp", :status(status))
    out.keeper.send(out.calling_off("Rain."))
    wait(1m)
    wait(if is_mended_in_time { 71h } else { 73h })
    set_peer("smtp", :ok)
    wait(1h)
    expect mails_to("ann", since).size == if is_mended_in_time { 1 } else { 0 }
    expect out.not_emailed().has(out.mulga) == not is_mended_in_time
  })
}

test "whatever the refusal, it holds up nobody else's mail" {
  set_time_limit(3m)
  status = refusals[each(0..refusals.size)]
  play(() => {
    out = FullTruck().out

    // These are more than the queue tries at once.
    for number in 0..10 {
      _ = invited("hand{number}", station_id: out.brolga)
      refuse("hand{number}", status)
    }

    for i, pause in [1s, 10s, 1m, 1h, 1s] {
      wait(pause)
      since = checkpoint()
      _ = out.keeper.send(out.move_to(5 + i, from: 4 + i))
      wait(2s)
      expect mails_to("ann", since).size == 1 and out.not_emailed() == [out.brolga]
    }
  })
}
