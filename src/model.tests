// Plays generated steps on the real server and on a plain book that's written from NOTES.md, and
// compares what each person then sees. The book uses none of the server's code.
import calls { Edit, Seen }
import json
import server/scenarios { Checkpoint, Reply, TestClient, checkpoint, kill, start, wait }
import ../share/order { Order }
import ../share/run { RunDetails }
import ../share/station { StationDetails }
import ../share/truck { Truck }
import ./keeping
import ./main { play }
import ./people
import ./reservations
import ./runs
import ./stations
import ./waiting
import ./helpers/accounts { id_of, signed_in }
import ./helpers/outback { Outback, seen_waiting }
import ./helpers/samples { brolga, crates, dingo, march, mulga, tanami_run }

type Person = keeper | ann | bo
type Place = mulga | brolga | dingo
type Trip = first | second
type Few = Int where 0 <= it <= 9
type Small = Int where 1 <= it <= 5

type Step =
  | reserve(Person, Trip, Place, chilled: Few, dry: Few)
  | give_up(Person, Trip, Place)
  | wait_for(Person, Trip, Place, chilled: Few, dry: Few)
  | change_wait(Person, Trip, Place, chilled: Few, dry: Few)
  | withdraw(Person, Trip, Place)
  | close(Trip)
  | call_off(Trip)
  | post_replacement(Trip, day: Small, rows: Small, width: Small)
  | move(Trip, day: Small)
  | swap_truck(Trip, rows: Small, width: Small)
  | link(Person, Place?)
  | swap_distances
  | edit_station(Place, Small)
  | wait_two_days
  | crash

type Steps = List<Step> where it.size <= 16

// The book follows two runs at a time, so a replacement takes over the other one's page.
fn Trip.other(self) -> Trip {
  if self is :first { :second } else { :first }
}

// Days are days of March.
data Page {
  day: Int = 4,
  rows: Int = 5,
  width: Int = 4,
  orders: Map<Place, (Int, Int)> = Map(),
  waiting: List<(Place, (Int, Int))> = [],  // from the top
  closed_as: List<Place>? = none,
  stations_at_closing: List<StationDetails>? = none,
  is_called_off: Bool = false,
  is_replaced: Bool = false,
  not_emailed: List<Place> = [],
}

data Book {
  today: Int = 1,
  pages: List<Page> = [Page {}, Page {}],
  homes: List<Place?> = [none, Place.mulga, Place.brolga],        // by Person
  mails: List<Int> = [0, 0, 0],                                   // by Person
  stations: List<StationDetails> = [mulga(), brolga(), dingo()],  // by Place
}

fn Page.load(self) -> (Int, Int) {
  (@orders.values().sum(order => order.0), @orders.values().sum(order => order.1))
}

fn Page.fits(self) -> Bool {
  @load().0.ceil_div(@width) + @load().1.ceil_div(@width) <= @rows
}

fn Page.would_fit(self, place: Place, order: (Int, Int)) -> Bool {
  var trial = copy self
  trial.orders[place] = order
  trial.fits()
}

fn Page.awaited(self, place: Place) -> (Int, Int)? { @waiting.first_where(it => it.0 == place)?.1 }

fn Page.withdraw(edit self, place: Place) { @waiting.retain(it => it.0 != place) }

fn Page.wait_for(edit self, place: Place, order: (Int, Int)) {
  if @would_fit(place, order) {
    @withdraw(place)
    @orders[place] = order
  } else if @awaited(place) is some(was) and order.0 <= was.0 and order.1 <= was.1 {
    @waiting = @waiting.map(it => if it.0 == place { (place, order) } else { it })
  } else {
    @withdraw(place)
    @waiting.push((place, order))
  }
}

// This follows every step, whether or not it could have made room.
fn Book.let_on(edit self, trip: Trip) {
  if @stage(trip) != "open" { return }
  page = copy @pages[Int(trip)]
  (place, order) = page.waiting.first_where(it => page.would_fit(it.0, it.1)) else return
  @pages[Int(trip)].withdraw(place)
  @pages[Int(trip)].orders[place] = order
  @pages[Int(trip)].not_emailed.retain(other => other != place)
  if not @homes.has(some(place)) { @pages[Int(trip)].not_emailed.push(place) }
  for i in 0..@homes.size {
    if @homes[i] == place { @mails[i] += 1 }
  }

  @let_on(trip)
}

fn Book.stage(self, trip: Trip) -> Text {
  page = @pages[Int(trip)]
  if page.is_called_off { return "called off" }
  if page.closed_as is not none { return "closed" }
  if page.day < @today { "lapsed" } else { "open" }
}

fn Book.may_see(self, person: Person, place: Place) -> Bool {
  person is :keeper or @homes[Int(person)] == place
}

fn Book.loading_order(self, trip: Trip) -> List<Place> {
  page = @pages[Int(trip)]
  farthest_first = Place.all.sorted_by(place => -@stations[Int(place)].km)
  page.closed_as else farthest_first.filter(place => page.orders.has(place))
}

fn Book.station_on(self, trip: Trip, place: Place) -> StationDetails {
  present = @stations[Int(place)]
  at_closing = @pages[Int(trip)].stations_at_closing else return present
  StationDetails { ..at_closing[Int(place)], contact: present.contact }
}

// Brolga Creek is 180 km out, so this takes Mulga Downs past it, or back again.
fn across_the_creek(station: StationDetails) -> StationDetails {
  StationDetails { ..station, km: if station.km == 40 { 181 } else { 40 } }
}

fn relabelled(station: StationDetails, place: Place, n: Int) -> StationDetails {
  mark = "{Int(place)}{n}"
  StationDetails { ..station, name: "Bore {mark}", mark, contact: "UHF {mark}" }
}

fn Book.send_mail(edit self, trip: Trip) {
  for i in 0..@homes.size {
    if @homes[i] is some(home) and @pages[Int(trip)].orders.has(home) { @mails[i] += 1 }
  }

  // The relay is always up here, so only a station with no people is left.
  with_space = @pages[Int(trip)].orders.keys()
  @pages[Int(trip)].not_emailed = with_space.filter(place => not @homes.has(some(place)))
}

// Returns false if the step is refused, and the book is then thrown away.
fn Book.take_step(edit self, step: Step) -> Bool {
  match step {
    :reserve(person, trip, place, chilled, dry) => {
      @pages[Int(trip)].orders[place] = (chilled, dry)
      @may_see(person, place)
        and @stage(trip) == "open"
        and chilled + dry > 0
        and @pages[Int(trip)].fits()
    }
    :give_up(person, trip, place) => {
      had_space = @pages[Int(trip)].orders.swap_remove(place) is not none
      if had_space { @pages[Int(trip)].withdraw(place) }
      @pages[Int(trip)].not_emailed.retain(other => other != place)
      @may_see(person, place) and @stage(trip) == "open"
    }
    :wait_for(person, trip, place, chilled, dry) => {
      @pages[Int(trip)].wait_for(place, (chilled, dry))
      @may_see(person, place) and @stage(trip) == "open" and chilled + dry > 0
    }
    :change_wait(person, trip, place, chilled, dry) => @pages[Int(trip)].awaited(place) is not none
      and @take_step(:wait_for(person, trip, place, chilled, dry))
    :withdraw(person, trip, place) => {
      was_waiting = @pages[Int(trip)].awaited(place) is not none
      @pages[Int(trip)].withdraw(place)
      was_waiting and @may_see(person, place) and @stage(trip) == "open"
    }
    :close(trip) => {
      if @stage(trip) is "closed" | "called off" { return false }
      @pages[Int(trip)].closed_as = @loading_order(trip)
      @pages[Int(trip)].stations_at_closing = @stations
      true
    }
    :call_off(trip) => {
      @send_mail(trip)
      not replace(edit @pages[Int(trip)].is_called_off, true)
    }
    :post_replacement(trip, day, rows, width) => {
      was = copy @pages[Int(trip)]
      @pages[Int(trip)].is_replaced = true
      @pages[Int(trip.other())] = Page {
        day,
        rows,
        width,
        orders: was.orders,
        waiting: was.waiting,
      }

      @send_mail(trip.other())
      was.is_called_off
        and not was.is_replaced
        and day >= @today
        and @pages[Int(trip.other())].fits()
    }
    :move(trip, day) => {
      is_moved = replace(edit @pages[Int(trip)].day, day) != day
      if is_moved { @send_mail(trip) }
      @stage(trip) != "called off" and (day >= @today or not is_moved)
    }
    :swap_truck(trip, rows, width) => {
      edit page = @pages[Int(trip)]
      is_same = page.rows == rows and page.width == width
      page.rows = rows
      page.width = width
      not page.is_called_off and (is_same or (page.closed_as is none and page.fits()))
    }
    :link(person, home) => {
      @homes[Int(person)] = home
      true
    }
    :swap_distances => {
      @stations[0] = across_the_creek(@stations[0])
      true
    }
    :edit_station(place, n) => {
      @stations[Int(place)] = relabelled(@stations[Int(place)], place, n)
      true
    }
    :wait_two_days => {
      @today += 2
      true
    }
    :crash => true
  }
}

// Each list is in the order of its variant's cases.
data Roadhouse {
  people: List<TestClient>,
  station_ids: List<Text>,
  run_ids: List<Text>,
  opened: Checkpoint,
}

const names: List<Text> = ["admin", "ann", "bo"]

fn Roadhouse.new() -> Roadhouse {
  out = Outback()
  Roadhouse {
    run_ids: [out.run, out.keeper.send(Server.keeping.post(tanami_run()))],
    station_ids: [out.mulga, out.brolga, out.keeper.send(Server.stations.add(dingo()))],
    people: [out.keeper, out.ann, out.bo],
    opened: checkpoint(),
  }
}

fn Page.details(self) -> RunDetails {
  RunDetails {
    ..tanami_run(),
    day: march(@day),
    truck: Truck { rows: @rows, crates_per_row: @width },
  }
}

fn Page.order(self, place: Place) -> Order {
  (chilled, dry) = @orders.get(place) else (0, 0)
  crates(chilled, dry)
}

fn Page.waiting_order(self, place: Place) -> Order {
  (chilled, dry) = @awaited(place) else (0, 0)
  crates(chilled, dry)
}

// Takes the step from a screen that shows `book`, and returns false if it's refused.
fn Roadhouse.take_step(edit self, book: Book, step: Step) -> Bool {
  keeper = @people[0]
  reply = match step {
    :reserve(person, trip, place, chilled, dry) => @people[Int(person)].post_call(
      Server.reservations.save(
        @run_ids[Int(trip)],
        @station_ids[Int(place)],
        Edit.of(book.pages[Int(trip)].order(place), crates(chilled, dry)),
      )
    )
    :give_up(person, trip, place) => {
      (run_id, station_id) = (@run_ids[Int(trip)], @station_ids[Int(place)])
      seen = Seen.of(book.pages[Int(trip)].order(place))
      waiting = seen_waiting(keeper.send(Server.runs.sheet(run_id)), station_id)
      @people[Int(person)].post_call(Server.reservations.give_up(run_id, station_id, seen, waiting))
    }
    :wait_for(person, trip, place, chilled, dry) => @people[Int(person)].post_call(
      Server.waiting.join(
        @run_ids[Int(trip)],
        @station_ids[Int(place)],
        Seen.of(book.pages[Int(trip)].waiting_order(place)),
        Edit.of(book.pages[Int(trip)].order(place), crates(chilled, dry)),
      )
    )
    :change_wait(person, trip, place, chilled, dry) => @people[Int(person)].post_call(
      Server.waiting.change(
        @run_ids[Int(trip)],
        @station_ids[Int(place)],
        Edit.of(book.pages[Int(trip)].waiting_order(place), crates(chilled, dry)),
      )
    )
    :withdraw(person, trip, place) => @people[Int(person)].post_call(
      Server.waiting.withdraw(
        @run_ids[Int(trip)],
        @station_ids[Int(place)],
        Seen.of(book.pages[Int(trip)].waiting_order(place)),
      )
    )
    :close(trip) => keeper.post_call(
      Server.keeping.close(Seen.of(keeper.send(Server.runs.sheet(@run_ids[Int(trip)]))))
    )
    :call_off(trip) => keeper.post_call(
      Server.keeping.call_off(
        @run_ids[Int(trip)],
        Seen.of(book.pages[Int(trip)].details()),
        "Rain.",
      )
    )
    :post_replacement(trip, day, rows, width) => {
      details = Page { day, rows, width }.details()
      posted = keeper.post_call(Server.keeping.post_replacement(@run_ids[Int(trip)], details))
      if posted.status() == 200 { @run_ids[Int(trip.other())] = json.decode<Text>(posted.body) }
      posted
    }
    :move(trip, day) => @change_run(book, trip, Page { ..book.pages[Int(trip)], day })
    :swap_truck(trip, rows, width) =>
      @change_run(book, trip, Page { ..book.pages[Int(trip)], rows, width })
    :link(person, home) => keeper.post_call(
      Server.people.set_station(
        id_of(keeper, names[Int(person)]),
        home.map(place => copy @station_ids[Int(place)]),
      )
    )
    :swap_distances => @change_station(book, :mulga, across_the_creek(book.stations[0]))
    :edit_station(place, n) =>
      @change_station(book, place, relabelled(book.stations[Int(place)], place, n))
    :wait_two_days => {
      wait(48h)

      // A session lasts 30 days, and the steps may take longer.
      @people = names.map(name => signed_in(name))
      return true
    }
    :crash => {
      kill()
      start([])
      return true
    }
  }

  // A 500 would mean that only a rule had stopped it.
  expect reply.status() < 500
  reply.status() == 200
}

fn Roadhouse.change_run(self, book: Book, trip: Trip, to: Page) -> Reply {
  change = Edit.of(book.pages[Int(trip)].details(), to.details())
  @people[0].post_call(Server.keeping.change(@run_ids[Int(trip)], change))
}

fn Roadhouse.change_station(self, book: Book, place: Place, to: StationDetails) -> Reply {
  change = Edit.of(book.stations[Int(place)], to)
  @people[0].post_call(Server.stations.change(@station_ids[Int(place)], change))
}

fn Roadhouse.expect_shows(self, book: Book, person: Person, trip: Trip) {
  (client, page, id) = (@people[Int(person)], book.pages[Int(trip)], @run_ids[Int(trip)])
  sheet = client.send(Server.runs.sheet(id))
  stage = match sheet.run.stage {
    :open => "open"
    :lapsed => "lapsed"
    :closed => "closed"
    :called_off(_) => "called off"
  }

  expect stage == book.stage(trip) and sheet.run.details == page.details()
  expect (Int(sheet.run.load.chilled), Int(sheet.run.load.dry)) == page.load()
  replacement = (copy @run_ids[Int(trip.other())], book.pages[Int(trip.other())].details())
  expect sheet.replacement.map(it => (copy it.id, copy it.details))
    == if page.is_replaced { some(replacement) } else { none }

  visible = book.loading_order(trip).filter(place => book.may_see(person, place))
  expect sheet.entries.map(entry => (copy entry.station_id, copy entry.order))
    == visible.map(place => (copy @station_ids[Int(place)], page.order(place)))
  expect sheet.entries.map(entry => entry.station)
    == visible.map(place => book.station_on(trip, place))

  in_line = page.waiting.map(it => it.0).filter(place => book.may_see(person, place))
  expect sheet.waiting.map(entry => (copy entry.station, copy entry.order))
    == in_line.map(place => (book.station_on(trip, place), page.waiting_order(place)))

  if person is :keeper {
    to_ring = visible.filter(place => page.not_emailed.has(place))
    expect client.send(Server.keeping.not_emailed(id)).map(entry => entry.station)
      == to_ring.map(place => book.station_on(trip, place))
  } else {
    expect client.post_call(Server.keeping.not_emailed(id)).status() == 403
  }

  (upcoming, past) = (client.send(Server.runs.upcoming()), client.send(Server.runs.past()))
  (listing, other) = if page.day < book.today { (past, upcoming) } else { (upcoming, past) }
  own = if book.homes[Int(person)] is some(home) and page.orders.has(home) {
    some(page.order(home).load)
  } else {
    none
  }

  expect listing.filter(it => it.run.id == id).map(it => it.own) == [own]
  awaited = if book.homes[Int(person)] is some(home) and page.awaited(home) is not none {
    some(page.waiting_order(home).load)
  } else {
    none
  }

  expect listing.filter(it => it.run.id == id).map(it => it.waiting) == [awaited]
  expect listing.filter(it => it.run.id == id).map(it => it.is_replaced) == [page.is_replaced]
  expect not other.any(it => it.run.id == id)
}

fn expect_agreement(steps: [Step]) {
  play(() => {
    var roadhouse = Roadhouse(), book = Book {}
    for step in steps {
      var next = copy book
      is_taken = next.take_step(step)
      expect roadhouse.take_step(book, step) == is_taken
      if is_taken { book = next }
      for trip in Trip.all { book.let_on(trip) }

      wait(5s)  // for the mail
      for person in Person.all {
        for trip in Trip.all { roadhouse.expect_shows(book, person, trip) }
        mails = roadhouse.opened.outgoing_calls("MAIL {names[Int(person)]}@example.com")
        expect mails.size == book.mails[Int(person)]
      }
    }
  })
}

test "the server agrees with a plain book" (steps: Steps) with scenarios {
  set_time_limit(2m)

  // Few generated steps would fill a truck before closing it, so they start from a busy one.
  busy: List<Step> = [:reserve(:ann, :first, :mulga, 2, 5), :reserve(:bo, :first, :brolga, 3, 1)]
  expect_agreement(busy + steps)
}

// What the keeper does for the stations on one run.
type Jostle =
  | reserve(Place, chilled: Few, dry: Few)
  | wait_for(Place, chilled: Few, dry: Few)
  | change_wait(Place, chilled: Few, dry: Few)
  | give_up(Place)
  | swap_truck(rows: Small, width: Small)

type Jostles = List<Jostle> where it.size <= 12

table Jostle.step(self) -> Step {
  :reserve(place, chilled, dry)     => :reserve(:keeper, :first, place, chilled, dry)
  :wait_for(place, chilled, dry)    => :wait_for(:keeper, :first, place, chilled, dry)
  :change_wait(place, chilled, dry) => :change_wait(:keeper, :first, place, chilled, dry)
  :give_up(place)                   => :give_up(:keeper, :first, place)
  :swap_truck(rows, width)          => :swap_truck(:first, rows, width)
}

// A small truck that's full, with all three stations waiting.
const crowded: List<Step> = [
  :swap_truck(:first, 3, 3),
  :reserve(:ann, :first, :mulga, 4, 0),
  :reserve(:bo, :first, :brolga, 0, 3),
  :wait_for(:keeper, :first, :dingo, 0, 4),
  :wait_for(:bo, :first, :brolga, 1, 5),
  :wait_for(:ann, :first, :mulga, 4, 2),
]

test "the server agrees with a plain book while stations jostle for room" (
  jostles: Jostles,
  then: Steps,
) with scenarios {
  set_time_limit(3m)
  expect_agreement(crowded + jostles.map(it => it.step()) + then)
}

test "the server agrees with a plain book through a week of waiting" with scenarios {
  set_time_limit(2m)
  week: List<Step> = [
    :withdraw(:ann, :first, :dingo),
    :change_wait(:keeper, :first, :dingo, 0, 3),
    :change_wait(:bo, :first, :brolga, 0, 6),
    :reserve(:ann, :first, :mulga, 3, 0),
    :crash,
    :give_up(:keeper, :first, :dingo),
    :wait_for(:keeper, :first, :dingo, 9, 9),
    :give_up(:keeper, :first, :dingo),
    :wait_two_days,
    :wait_two_days,
    :swap_truck(:first, 5, 3),
    :withdraw(:ann, :first, :mulga),
    :move(:first, 5),
    :close(:first),
    :edit_station(:dingo, 1),
    :change_wait(:keeper, :first, :dingo, 1, 0),
    :call_off(:first),
  ]
  expect_agreement(crowded + week)
}

test "the server agrees with a plain book through a wet week" with scenarios {
  expect_agreement([
    :reserve(:ann, :first, :mulga, 2, 5),
    :reserve(:bo, :first, :brolga, 9, 1),
    :reserve(:bo, :second, :brolga, 1, 1),
    :swap_truck(:first, 4, 4),
    :swap_truck(:first, 5, 3),
    :swap_distances,
    :close(:first),
    :swap_distances,
    :edit_station(:brolga, 1),
    :close(:first),
    :link(:bo, Place.mulga),
    :give_up(:bo, :second, :brolga),
    :link(:keeper, Place.brolga),
    :move(:first, 5),
    :wait_two_days,
    :wait_two_days,
    :reserve(:ann, :second, :mulga, 1, 0),
    :swap_truck(:second, 2, 1),
    :move(:second, 5),
    :crash,
    :give_up(:keeper, :second, :brolga),
    :link(:keeper, none),
    :call_off(:first),
    :edit_station(:brolga, 2),
    :call_off(:first),
    :move(:first, 5),
    :wait_two_days,
    :close(:second),
  ])
}

test "the server agrees with a plain book when a crowded run is called off and replaced" (
  jostles: Jostles,
  rows: Small,
  width: Small,
  then: Steps,
) with scenarios {
  set_time_limit(3m)
  replacing: List<Step> = [:call_off(:first), :post_replacement(:first, 5, rows, width)]
  expect_agreement(crowded + jostles.map(it => it.step()) + replacing + then)
}

test "the server agrees with a plain book through a week of replacements" with scenarios {
  set_time_limit(2m)
  week: List<Step> = [
    :post_replacement(:first, 5, 3, 3),
    :close(:first),
    :post_replacement(:first, 5, 3, 3),
    :call_off(:first),
    :edit_station(:mulga, 1),
    :wait_two_days,
    :post_replacement(:first, 2, 3, 3),
    :post_replacement(:first, 3, 2, 3),
    :post_replacement(:first, 3, 3, 3),
    :post_replacement(:first, 4, 5, 5),
    :change_wait(:keeper, :second, :dingo, 0, 5),
    :wait_two_days,
    :swap_truck(:second, 4, 3),
    :call_off(:second),
    :crash,
    :post_replacement(:second, 5, 4, 3),
    :give_up(:ann, :first, :mulga),
    :call_off(:first),
    :post_replacement(:first, 5, 5, 5),
  ]
  expect_agreement(crowded + week)
}

test "the server agrees with a plain book after a month" with scenarios {
  set_time_limit(2m)
  expect_agreement(crowded + List.filled(16, Step.wait_two_days))
}
