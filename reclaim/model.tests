// A slow model of a run, which shares none of its code. Its belt and edge have a cell for each
// centimeter, and the belt really moves. agreement.tests compares the two.

import ./edge { Stand }
import ./journey { Entry, Journey, Lift, Pickup }
import ./plan { Carousel, Cart, Traffic }
import ./ring { Arc }
import ./summary { Summary, Waits }

pub type Model {
  carousel: Carousel,
  traffic: Traffic,
  // The bag at each position, as this second begins.
  cells: List<Int?>,
  pub readonly now: Int = -1,
  pub readonly journeys: List<Journey>,
  pub readonly departures: List<Int?>,
  pub readonly stands: List<Stand> = [],
  pub readonly store_peak: Int = 0,
  // The seconds for which each flight has been blocked.
  blocked: Map<Int, Int> = Map(),
  // Those of them in which the stuck bag was another flight's.
  behind: Map<Int, Int> = Map(),
  // If this is set, the other flights' families never come, and their bags are never unloaded.
  only_flight: Int? = none,
  // If this is set, an assisted family never steps back, so the run may never end.
  is_strict: Bool = false,
}

// Who steps back for a family that needs a place.
type Pushing = nobody | unassisted | anybody

fn Model.new(carousel: Carousel, traffic: Traffic) -> Model {
  Model {
    carousel,
    traffic,
    cells: List<Int?>.filled(carousel.length, none),
    journeys: traffic.bags.map(_ => Journey {}),
    departures: List<Int?>.filled(traffic.families.size, none),
  }
}

fn upto(count: Int) -> List<Int> { List<Int>.filled_by(count, index => index) }
fn Model.cell(self, position: Int) -> Int { position.floor_mod(@carousel.length) }

fn Model.takes_part(self, family: Int) -> Bool {
  @only_flight is none or @only_flight == @traffic.families[family].flight
}

fn Model.bags_of(self, family: Int) -> List<Int> {
  upto(@traffic.bags.size).filter(bag => @traffic.bags[bag].family == family)
}

fn Model.goes_by(self, bag: Int, position: Int) -> Bool {
  upto(@carousel.speed).any(moved => @cells[@cell(position - moved)] == bag)
}

fn Model.clear(edit self, bag: Int) {
  for edit cell in @cells {
    if cell == bag { cell = none }
  }
}

fn Model.step(edit self) {
  if @now >= 0 {
    @cells = upto(@carousel.length).map(at => @cells[@cell(at - @carousel.speed)])
  }

  @now += 1

  present = upto(@traffic.families.size)
    .filter(each => @takes_part(each))
    .filter(each => @traffic.families[each].arrives <= @now and @departures[each] is none)
    .sorted_by(each => @traffic.families[each].arrives)

  for family in present { @grab(family) }
  for porter in 0..@carousel.porters.size { @lift(porter) }
  for family in present { @search_floor(family) }
  for chute in 0..@carousel.chutes.size { @feed(chute) }
  @store_peak = max(@store_peak, @room_taken())
  for family in present { @leave(family) }
  urgent = present.filter(each => @has_bag_on_belt(each))
  if not @is_strict and urgent.first() is some(first) and @is_locked() { @place(first, :anybody) }
  for family in urgent {
    @place(family, :nobody)
    @place(family, :unassisted)
  }

  for family in present {
    if not @has_bag_on_belt(family) { @place(family, :nobody) }
  }
}

// The `until` of a family that's still at the edge.
const still_there = -1

fn Model.has_bag_on_belt(self, family: Int) -> Bool {
  @cells.any(cell => cell is some(bag) and @traffic.bags[bag].family == family)
}

fn Model.stand_of(self, family: Int) -> Stand? {
  @stands.first_where(stand => stand.family == family and stand.until == still_there)
}

fn Model.step_back(edit self, family: Int) {
  for edit stand in @stands {
    if stand.family == family and stand.until == still_there { stand.until = @now }
  }
}

fn Model.grab(edit self, family: Size) {
  party = @traffic.families[family]
  stand = @stand_of(family) else return
  for bag in @bags_of(family) {
    steps = @journeys[bag]
    if steps.lift is none and steps.pickup is some(last) and @now < last.time + party.grab_time {
      return
    }
  }

  for bag in @bags_of(family) {
    for offset in -party.reach..party.width + party.reach {
      if @goes_by(bag, stand.place.start + offset) {
        @clear(bag)
        @journeys[bag].pickup = Pickup { time: @now, family }
        return
      }
    }
  }
}

fn Model.lift(edit self, porter: Size) {
  worker = @carousel.porters[porter]
  for steps in @journeys {
    if steps.lift is some(last) and last.porter == porter and @now < last.time + worker.lift_time {
      return
    }
  }

  var oldest: (Int, Int)? = none
  for bag, steps in @journeys {
    entry = steps.entry else continue
    laps = (@now - entry.time) * @carousel.speed / @carousel.length
    if laps < worker.laps or not @goes_by(bag, worker.position) { continue }
    if not (oldest is some((time, _)) and time <= entry.time) { oldest = (entry.time, bag) }
  }

  (_, chosen) = oldest else return
  @clear(chosen)
  @journeys[chosen].lift = Lift { time: @now, porter }
}

fn Model.search_floor(edit self, family: Size) {
  for bag in @bags_of(family) {
    lift = @journeys[bag].lift else continue
    if @now == max(lift.time, @traffic.families[family].arrives) + @carousel.floor_time {
      @journeys[bag].pickup = Pickup { time: @now, family }
    }
  }
}

fn Model.cart_of(self, bag: Int) -> Cart { @traffic.carts[@traffic.bags[bag].cart] }

fn Model.called(self, bag: Int) -> Int {
  @traffic.families[@traffic.bags[bag].family].arrives - @carousel.store.notice
}

fn Model.due(self, bag: Int) -> Int { @called(bag) + @carousel.store.fetch_time }

fn Model.room_taken(self) -> Int {
  @journeys.count(steps => steps.stored is not none and (steps.entry?.time else @now) == @now)
}

// The bag whose turn it is at a chute, if any.
fn Model.next_bag(self, chute: Int) -> Int? {
  bags = upto(@traffic.bags.size)
    .filter(bag => @cart_of(bag).chute == chute and @takes_part(@traffic.bags[bag].family))
  for bag in bags {
    handled = (@journeys[bag].entry?.time else @journeys[bag].stored) else continue
    if @now < handled + @cart_of(bag).feed_time { return none }
  }

  left = bags.filter(bag => @journeys[bag].entry is none)
  stuck = left.filter(bag => @journeys[bag].offered is not none)
  due = left
    .filter(bag => @journeys[bag].stored is not none and @due(bag) <= @now)
    .sorted_by(bag => @due(bag))
  on_carts = left
    .filter(bag => @journeys[bag].stored is none and @cart_of(bag).arrives <= @now)
    .sorted_by(bag => (@cart_of(bag).arrives, @traffic.bags[bag].cart))
  (stuck + due + on_carts).first()
}

fn Model.feed(edit self, chute: Int) {
  bag = @next_bag(chute) else return
  is_untouched = @journeys[bag] == Journey {}
  if is_untouched and @now < @called(bag) and @room_taken() < @carousel.store.capacity {
    @journeys[bag].stored = @now
  } else {
    @offer(bag, @carousel.chutes[chute])
  }
}

fn Model.offer(edit self, bag: Int, chute: Int) {
  if @journeys[bag].offered is none { @journeys[bag].offered = @now }

  length = @traffic.bags[bag].length
  for moved in 0..@carousel.speed {
    under = upto(length).map(back => @cell(chute - moved - back))
    if under.any(at => @cells[at] is not none) { continue }

    for at in under { @cells[at] = bag }
    spot = Arc { start: @cell(@carousel.speed * @now - under[0]), length }
    @journeys[bag].entry = Entry { time: @now, spot }
    return
  }

  @block_flights(bag)
}

fn Model.flight_of(self, bag: Int) -> Int { @traffic.families[@traffic.bags[bag].family].flight }

// Counts this second for each flight that has a bag waiting at the chute where a bag is stuck.
fn Model.block_flights(edit self, stuck: Int) {
  chute = @traffic.carts[@traffic.bags[stuck].cart].chute
  var flights = Set<Int>()
  for index, bag in @traffic.bags {
    load = @traffic.carts[bag.cart]
    since = if @journeys[index].stored is none { load.arrives } else { @due(index) }
    is_waiting = load.chute == chute and since <= @now and @journeys[index].entry is none
    if is_waiting and @takes_part(bag.family) { flights.add(@flight_of(index)) }
  }

  for flight in flights {
    @blocked.increment(flight)
    if flight != @flight_of(stuck) { @behind.increment(flight) }
  }
}

fn Model.leave(edit self, family: Int) {
  party = @traffic.families[family]
  for index, bag in @traffic.bags {
    steps = @journeys[index]
    if bag.family == family and steps.pickup is none { return }

    is_same_flight = @traffic.families[bag.family].flight == party.flight
    is_on_cart = steps.entry is none and steps.stored is none
    if party.has_missing_bag and is_same_flight and is_on_cart { return }
  }

  @departures[family] = @now
  @step_back(family)
}

fn Model.cells_of(self, arc: Arc) -> List<Int> { upto(arc.length).map(at => @cell(arc.start + at)) }

fn Model.standing(self) -> List<Stand> { @stands.filter(stand => stand.until == still_there) }

// The first place downstream, of those where the fewest assisted families stand.
fn Model.best_place(self, family: Int, pushing: Pushing) -> Arc? {
  firm = @standing().filter(stand => match pushing {
    :nobody => true
    :unassisted => @has_bag_on_belt(stand.family) or @traffic.families[stand.family].assisted
    :anybody => @has_bag_on_belt(stand.family)
  })

  taken = (@carousel.walls + firm.map(stand => stand.place)).flat_map(arc => @cells_of(arc))
  chute = @bags_of(family).first().map(bag => @traffic.carts[@traffic.bags[bag].cart].chute) else 0
  var best: Arc? = none
  for ahead in 0..@carousel.length {
    start = @cell(@carousel.chutes[chute] + ahead)
    place = Arc { start, length: @traffic.families[family].width }
    if @cells_of(place).any(at => taken.has(at)) { continue }
    if not (best is some(earlier) and @assisted_in(earlier) <= @assisted_in(place)) { best = place }
  }

  best
}

fn Model.standing_in(self, place: Arc) -> List<Stand> {
  wanted = @cells_of(place)
  @standing().filter(stand => @cells_of(stand.place).any(at => wanted.has(at)))
}

fn Model.assisted_in(self, place: Arc) -> Int {
  @standing_in(place).count(stand => @traffic.families[stand.family].assisted)
}

fn Model.place(edit self, family: Size, pushing: Pushing) {
  if @stand_of(family) is not none or @departures[family] is not none { return }

  place = @best_place(family, pushing) else return
  for stand in @standing_in(place) { @step_back(stand.family) }
  @stands.push(Stand { family, place, from: @now, until: still_there })
}

fn Model.is_locked(self) -> Bool {
  if not @carousel.porters.is_empty() { return false }
  for family in upto(@traffic.families.size).filter(each => @has_bag_on_belt(each)) {
    if @stand_of(family) is not none or @best_place(family, :unassisted) is not none {
      return false
    }
  }

  for stand in @standing() {
    party = @traffic.families[stand.family]
    for bag, steps in @journeys {
      is_own = @traffic.bags[bag].family == stand.family
      is_news = party.has_missing_bag and @flight_of(bag) == party.flight and steps.stored is none
      is_awaited = party.assisted and steps.entry is none and (is_own or is_news)
      if is_awaited and not @is_jammed(@cart_of(bag).chute) { return false }
    }
  }

  true
}

fn Model.is_jammed(self, chute: Int) -> Bool {
  upto(@traffic.bags.size).any(bag => {
    length = @traffic.bags[bag].length
    @cart_of(bag).chute == chute
      and @journeys[bag].offered is not none
      and @journeys[bag].entry is none
      and upto(@carousel.length).all(start => {
        upto(length).any(offset => @cells[@cell(start + offset)] is not none)
      })
  })
}

fn Model.finish(edit self) {
  while upto(@departures.size).any(each => @takes_part(each) and @departures[each] is none) {
    @step()
  }
}

// Returns the model once every family has left.
pub fn full_run(carousel: Carousel, traffic: Traffic) -> Model {
  var model = Model(carousel, traffic)
  model.finish()
  model
}

// Returns how a flight fares in the model, either with the others or on its own.
pub fn fares(carousel: Carousel, traffic: Traffic, flight: Int, is_alone: Bool) -> Summary {
  var model = Model(carousel, traffic)
  if is_alone { model.only_flight = flight }
  model.finish()

  families = upto(traffic.families.size).filter(each => traffic.families[each].flight == flight)
  journeys = families.flat_map(each => model.bags_of(each)).map(bag => model.journeys[bag])
  waits = families.map(each => happened(model.departures[each]) - traffic.families[each].arrives)
  Summary {
    flight,
    families: families.size,
    waits: Waits {
      mean: (2 * waits.sum() + waits.size) / (2 * waits.size),
      median: time_to_clear(waits, 50),
      p95: time_to_clear(waits, 95),
      longest: time_to_clear(waits, 100),
    },
    bags: journeys.size,
    stored: journeys.count(steps => steps.stored is not none),
    lifted: journeys.count(steps => steps.lift is not none),
    blocked: model.blocked.get(flight) else 0,
    behind: model.behind.get(flight) else 0,
  }
}

fn happened(time: Int?) -> Int { time else panic("the model ran to its end") }

// The shortest time that `percent` of the families waited no longer than.
fn time_to_clear(waits: [Int], percent: Int) -> Int {
  var time = 0
  while 100 * waits.count(wait => wait <= time) < percent * waits.size { time += 1 }
  time
}

// Returns how a small plan ends if no assisted family ever steps back, or none if it doesn't. This
// only watches the bags, and knows nothing of what locks a hall.
pub fn strict_run(carousel: Carousel, traffic: Traffic) -> Model? {
  // Nothing in a small plan arrives, falls due or takes anywhere near this long.
  patience = 300

  var model = Model { ..Model(carousel, traffic), is_strict: true }, last_move = 0
  while model.departures.has(none) {
    if model.now > last_move + patience { return none }
    before = model.journeys
    model.step()
    if model.journeys != before { last_move = model.now }
  }

  model
}
