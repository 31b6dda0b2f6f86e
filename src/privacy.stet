// Proves that which other stations have reserved or are waiting, and for what, makes no difference
// to the replies that a member gets, and nor does who has been emailed. Nothing calls this code.
// Each function makes a call twice, changing only a secret.
// Add any new export that members may use and that reads runs, reservations or waiting orders.
import calls { Edit, Seen }
import server/backend { Now, Tx, User }
import ../share/order { Order }
import ../share/sheet { SavedOrder }
import ./account
import ./reservations
import ./roles { Role }
import ./runs
import ./state { Label, Reservation, Run, State }
import ./waiting

// None of these changes a run's total load, since everyone may see that.
pub type Secret =
  | reserved(station_id: Text, reservation: Reservation)
  | given_up(station_id: Text, run_id: Text)
  | waits(station_id: Text, wanted: Reservation)
  | withdrawn(station_id: Text, run_id: Text)
  | took_ticket
  | reordered(run_id: Text, loading_order: List<Text>)
  | labelled(station_id: Text, run_id: Text, label: Label)
  | not_emailed(run_id: Text)
  | emailed(station_id: Text, run_id: Text)

fn apply(edit db: State, secret: Secret) {
  match secret {
    :reserved(station_id, reservation) => db.put_reservation(station_id, reservation)
    :given_up(station_id, run_id) => db.remove_reservation(run_id, station_id)
    :waits(station_id, wanted) => db.put_waiting(station_id, wanted)
    :withdrawn(station_id, run_id) => db.remove_waiting(run_id, station_id)
    :took_ticket => _ = db.take_ticket()
    :reordered(run_id, loading_order) => if db.runs.get(run_id) is some(run) {
      db.runs.put(run_id, Run { ..run, loading_order })
    }
    :labelled(station_id, run_id, label) => {
      _ = db.runs.update(run_id, run => { run.labels[station_id] = label })
    }
    :not_emailed(run_id) => db.mark_all_not_emailed(run_id)
    :emailed(station_id, run_id) => db.mark_emailed(run_id, station_id)
  }
}

// This doesn't ask access.stet, or a mistake there would change the rule along with the code.
fn may_know(db: State, user: User, secret: Secret) -> Bool {
  user.role >= Role.keeper.rank() or match secret {
    :reserved(station_id, _) | :given_up(station_id, _) | :labelled(station_id, _, _) =>
      db.homes.get(user.id) == station_id
    :waits(station_id, _) | :withdrawn(station_id, _) => db.homes.get(user.id) == station_id
    :took_ticket | :reordered(_, _) | :not_emailed(_) | :emailed(_, _) => false
  }
}

// A refusal could give a secret away too, so it's compared like any other reply.
type Outcome<T, E> = replied(T) | refused(E)

fn outcome<T, E>(call: fn() -> T fails E) -> Outcome<T, E> {
  :replied(call() catch refusal { return :refused(refusal) })
}

pub fn sheet_keeps(
  secret: Secret,
  edit db: State,
  user: User,
  now: Now,
  id: Text,
) -> ProofOnly<Bool> fails nothing {
  claim result

  if may_know(db, user, secret) { return proof_only(true) }
  before = outcome(() => (runs.sheet(user, db, now, id), account.me(user, db)))
  replacement = db.replacement_of(id)
  apply(edit db, secret)

  // The secret may be in the replacement's own row, but it can't change which run that is.
  still = db.replacement_of(id)
  prove still == replacement

  after = outcome(() => (runs.sheet(user, db, now, id), account.me(user, db)))
  proof_only(identical(before, after))
}

// A proof can't compare two walks of a table that has changed, so this leaves out the loading
// order and the labels.
pub fn lists_keep(secret: Secret, edit db: State, user: User, now: Now) -> ProofOnly<Bool>
    fails nothing {
  claim result

  if may_know(db, user, secret) or secret is :reordered(_, _) | :labelled(_, _, _) {
    return proof_only(true)
  }

  before = outcome(() => (runs.upcoming(user, db, now), runs.past(user, db, now)))
  apply(edit db, secret)
  after = outcome(() => (runs.upcoming(user, db, now), runs.past(user, db, now)))
  proof_only(identical(before, after))
}

pub fn saving_keeps(
  secret: Secret,
  edit db: State,
  edit tx: Tx,
  user: User,
  run_id: Text,
  station_id: Text,
  change: Edit<Order>,
) -> ProofOnly<Bool> fails nothing {
  claim result

  if may_know(db, user, secret) { return proof_only(true) }
  var other = copy db

  // allow(lost-edit): this copy is only for comparing the replies.
  apply(edit other, secret)
  before = outcome(() => reservations.save(user, edit db, edit tx, run_id, station_id, change))
  after = outcome(() => reservations.save(user, edit other, edit tx, run_id, station_id, change))
  proof_only(identical(before, after))
}

pub fn giving_up_keeps(
  secret: Secret,
  edit db: State,
  edit tx: Tx,
  user: User,
  run_id: Text,
  station_id: Text,
  seen: Seen<Order>,
  seen_waiting: Seen<SavedOrder?>,
) -> ProofOnly<Bool> fails nothing {
  claim result

  if may_know(db, user, secret) { return proof_only(true) }
  var other = copy db

  // allow(lost-edit): this copy is only for comparing the replies.
  apply(edit other, secret)
  before = outcome(
    () => reservations.give_up(user, edit db, edit tx, run_id, station_id, seen, seen_waiting)
  )
  after = outcome(
    () => reservations.give_up(user, edit other, edit tx, run_id, station_id, seen, seen_waiting)
  )
  proof_only(identical(before, after))
}

pub fn waiting_keeps(
  secret: Secret,
  edit db: State,
  edit tx: Tx,
  user: User,
  run_id: Text,
  station_id: Text,
  seen: Seen<Order>,
  change: Edit<Order>,
) -> ProofOnly<Bool> fails nothing {
  claim result

  if may_know(db, user, secret) { return proof_only(true) }
  var other = copy db

  // allow(lost-edit): this copy is only for comparing the replies.
  apply(edit other, secret)
  before = outcome(() => waiting.join(user, edit db, edit tx, run_id, station_id, seen, change))
  after = outcome(() => waiting.join(user, edit other, edit tx, run_id, station_id, seen, change))
  proof_only(identical(before, after))
}

pub fn changing_a_wait_keeps(
  secret: Secret,
  edit db: State,
  edit tx: Tx,
  user: User,
  run_id: Text,
  station_id: Text,
  change: Edit<Order>,
) -> ProofOnly<Bool> fails nothing {
  claim result

  if may_know(db, user, secret) { return proof_only(true) }
  var other = copy db

  // allow(lost-edit): this copy is only for comparing the replies.
  apply(edit other, secret)
  before = outcome(() => waiting.change(user, edit db, edit tx, run_id, station_id, change))
  after = outcome(() => waiting.change(user, edit other, edit tx, run_id, station_id, change))
  proof_only(identical(before, after))
}

pub fn withdrawing_keeps(
  secret: Secret,
  edit db: State,
  edit tx: Tx,
  user: User,
  run_id: Text,
  station_id: Text,
  seen: Seen<Order>,
) -> ProofOnly<Bool> fails nothing {
  claim result

  if may_know(db, user, secret) { return proof_only(true) }
  var other = copy db

  // allow(lost-edit): this copy is only for comparing the replies.
  apply(edit other, secret)
  before = outcome(() => waiting.withdraw(user, edit db, edit tx, run_id, station_id, seen))
  after = outcome(() => waiting.withdraw(user, edit other, edit tx, run_id, station_id, seen))
  proof_only(identical(before, after))
}
