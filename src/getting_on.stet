// How a waiting order takes the place of its station's reservation.
part of state

fn State.held_by(self, run_id: Str, station_id: Str) -> Load {
  @reservations.read((run_id, station_id), it => it.order.load) else Load {}
}

// `held` is what the station has on the run meanwhile.
data InLine { station_id: Text, held: Load, wanted: Reservation }

// Puts on the first waiting order that fits, for as long as one does, and lists each as not
// emailed. It returns their stations' ids, so main.stet lets only the code that mails them call it.
pub fn State.let_on(edit self, run_id: Str, now: Moment) -> List<Text> {
  var got_on = List<Text>()
  if not @takes_reservations(run_id, now) { return got_on }

  var line = @waiting_list(run_id).map(((station_id, wanted)) => InLine {
    station_id,
    held: @held_by(run_id, station_id),
    wanted,
  })

  // An order that swaps one kind for the other can free a row, so each search starts from the top.
  loop {
    run = @runs.get(run_id) else break
    (place, load) = first_to_fit(run, line) else break
    next = line.remove(place)
    @waiting.remove((run_id, next.station_id))
    @reservations.put((run_id, next.station_id), next.wanted)
    @not_emailed.put((run_id, next.station_id), ())
    @runs.put(run_id, Run { ..run, load })
    got_on.push(next.station_id)
  }

  got_on
}

// Its place in the line, and the run's load once it's on.
fn first_to_fit(run: Run, line: [InLine]) -> (Int, Load)? {
  for place, it in line {
    if run.load_with(it.held, it.wanted.order.load) is some(load) { return (place, load) }
  }

  none
}
