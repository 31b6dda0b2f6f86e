// How a called-off run's orders come over to its replacement.
part of state

// Gives a run that has only just been posted a copy of each of the old run's reservations and
// waiting orders. They keep their tickets, and so their places in the list.
pub fn State.bring_over(edit self, _: Staff, old_id: Str, new_id: Str) {
  for key in @reservations.keys_in(:under(old_id)) {
    row = @reservations.get(key) else never
    run = @runs.get(new_id) else panic("a replacement is posted before its orders come over")
    load = run.details.truck.add(run.load, row.order.load) else panic("the old load fits the truck")
    @reservations.insert((new_id, key.1), Reservation { ..row, run_id: new_id })
    @runs.put(new_id, Run { ..run, load })
  }

  for key in @waiting.keys_in(:under(old_id)) {
    row = @waiting.get(key) else never
    @waiting.insert((new_id, key.1), Reservation { ..row, run_id: new_id })
  }
}
