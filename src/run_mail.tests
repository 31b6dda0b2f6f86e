import calls { Edit }
import server/scenarios { Checkpoint, checkpoint, last_as_reply, wait }
import ../share/run { RunDetails }
import ./keeping { march, tanami_run }
import ./main { play }
import ./outback { Outback, crates }
import ./people { invited }

// The first line of the latest mail to this person, or "" if they've had none.
fn news_for(name: Str, since: Checkpoint) -> Text {
  wait(30s)
  mails = since.outgoing_calls("MAIL {name}@example.com")
  if mails.is_empty() { "" } else { last_as_reply(mails).body.lines()[0] }
}

test "only the stations with space on a run hear that it's moved or called off" with scenarios {
  play(() => {
    out = Outback()
    _ = out.ann.send(out.reserve(out.mulga, crates(2, 2)))
    (_, leaver_id) = invited("cy", station_id: out.mulga)
    out.keeper.send(Server.people.set_disabled(leaver_id, true))
    since = checkpoint()

    noted = RunDetails { ..tanami_run(), note: "Bring your empties." }
    _ = out.keeper.send(Server.keeping.change(out.run, Edit.of(tanami_run(), noted)))
    expect news_for("ann", since) == ""

    later = RunDetails { ..noted, day: march(9) }
    _ = out.keeper.send(Server.keeping.change(out.run, Edit.of(noted, later)))
    expect news_for("ann", since) == "Tanami run now goes on Tuesday 9 March 2027."

    out.keeper.send(Server.keeping.call_off(out.run, "The creek is up."))
    expect news_for("ann", since) == "Tanami run won't go on Tuesday 9 March 2027. The creek is up."
    expect news_for("bo", since) == "" and news_for("cy", since) == ""
  })
}
