import test_tabs { css }
import server/scenarios { TestClient }
import ../share/truck { Truck }
import ./account { joined, signed_in }
import ./main { play }

// A scene starts on the evening of Monday 1 March 2027, by the roadhouse's clock.
pub fn march(day: Int) -> time.Date { time.Date.of(2027, 3, day) else never }

// A truck of five rows of four crates, which goes on the scene's Thursday.
pub fn tanami_run() -> RunDetails {
  RunDetails { name: "Tanami run", day: march(4), truck: Truck { rows: 5, crates_per_row: 4 } }
}

test "posted runs are listed with the soonest first" with scenarios, test_tabs {
  play(() => {
    keeper = signed_in("admin")
    _ = keeper.send(Server.keeping.post(tanami_run()))
    _ = keeper.send(Server.keeping.post(RunDetails {
      ..tanami_run(),
      name: "Today",
      day: march(1),
    }))

    expect joined("ann").open_tab("/").texts(css("li h2")) == ["Today", "Tanami run"]
  })
}

test "a run can't be posted for a day that has passed, or by a member" with scenarios {
  play(() => {
    yesterday = RunDetails { ..tanami_run(), day: march(1).plus_days(-1) else never }
    expect signed_in("admin").send(Server.keeping.post(yesterday)) fails e
      and e.message == "That day has already passed."
    expect joined("ann").send(Server.keeping.post(tanami_run())) fails e and e.kind is :forbidden
  })
}
