// Mails about a run that the relay refuses.
import server/scenarios { Behavior, checkpoint, set_peer, set_peer_behavior, wait }
import ./got_on_mail { mails_to }
import ./main { play }
import ./not_emailed { listed_now }
import ./people { id_of }
import ./waiting { FullTruck }

with scenarios

// From now on, the relay gives this answer when it's asked to take a mail for this person.
fn refuse(name: Str, status: Int) {
  set_peer_behavior("smtp", Behavior { response: :status(status), path: "{name}@example.com" })
}

fn is_being_tried(name: Str) -> Bool {
  since = checkpoint()
  wait(1h)
  not since.outgoing_calls("RCPT {name}@example.com").is_empty()
}

test "a mail goes once the relay is put right, and one to a bad address is dropped in the end" {
  play(() => {
    (out, since) = (FullTruck().out, checkpoint())
    out.keeper.send(Server.people.set_station(id_of(out.keeper, "bo"), out.brolga))
    set_peer("smtp", :status(550))
    out.keeper.send(out.calling_off("Rain."))
    wait(1m)
    expect listed_now(out) == [out.brolga, out.mulga]

    set_peer("smtp", :ok)
    refuse("bo", 550)
    wait(1h)
    expect mails_to("ann", since).size == 1 and listed_now(out) == [out.brolga]
    expect is_being_tried("bo")

    wait(118h)
    expect not is_being_tried("bo") and listed_now(out) == [out.brolga]
    expect since.outgoing_calls("MAIL").size == 1
  })
}
