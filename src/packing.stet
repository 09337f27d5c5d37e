// Where each lot and box has been, replayed from the packing history.
import ./minutes { Minute }
import ./timeline { Timeline }

pub type Action =
  | receive(product: Text, into: Text)
  | split(parent: Text, into: Text)
  | move(into: Text)
  | finish
  | return_to_parent

// The place that an action puts its item into.
pub spec fn Action.destination(self) -> Text? {
  match self {
    :receive(_, into) | :split(_, into) | :move(into) => into
    :finish | :return_to_parent => none
  }
}

pub data Event { minute: Minute, item: Text, action: Action }

// When a returned lot's vials reached another lot.
pub data Arrival {
  minute: Minute,
  is_direct: Bool,  // false if they came back inside another lot
}

// A tray going back into its carton. In the code, a tray is any lot that was split off, and its
// carton is the lot that it was split from.
pub data Return {
  number: Size,  // how many returns came before it, which orders those that share a minute
  minute: Minute,
  carton: Branch,
  tray: Branch,
}

// A lot, and the number of the last return that it had taken by then.
pub data Branch { lot: Text, last_return: Size? }

pub type Ending = finished(Minute) | returned(Return)

pub data Lot {
  product: Text,
  parent: Text?,
  family: Size,     // shared by a received lot and all that descend from it
  start: Minute,    // when its journey began, which for a split lot is when its parent's did
  created: Minute,  // when it was received or split off
  inside: Timeline<Text>,
  ending: Ending? = none,
  // A split lot starts with its parent's of both of these, as it does with its moves.
  last_return: Size? = none,              // the number of the last return that it took
  leftovers: Map<Text, Arrival> = Map(),  // each returned lot whose vials may be in this one
}

// When its journey ends. A returned lot counts as finished too.
pub fn Lot.finished(self) -> Minute? {
  claim (result is none) == (@ending is none)
  claim if @ending is some(:finished(minute)) { result == minute }
  claim if @ending is some(:returned(back)) { result == back.minute }

  match try @ending {
    :finished(minute) => minute
    :returned(back) => back.minute
  }
}

pub fn Lot.finished_by(self, until: Minute) -> Minute? {
  if @finished() is some(minute) and minute <= until { minute } else { none }
}

pub fn Lot.end_by(self, until: Minute) -> Minute { @finished_by(until) else until }

pub spec fn Lot.has_leftover(self, name: Text, until: Int) -> Bool {
  @leftovers.get(name) is some(arrival) and arrival.minute <= until
}

// When a lot was returned directly to this one, or to an ancestor before this was split off.
pub spec fn Lot.took_back(self, name: Text) -> Minute? {
  if @leftovers.get(name) is some(arrival) and arrival.is_direct { arrival.minute } else { none }
}

pub fn Lot.leftovers_by(self, until: Minute) -> List<Text> {
  claim every name: Text { result.has(name) == @has_leftover(name, until) }

  @leftovers.keys().filter(name => @leftovers[name].minute <= until)
}

// A place is anything that can hold a lot, such as a box, a truck or a storeroom. Each has a
// timeline of the place that it's inside.
pub type Places = Map<Text, Timeline<Text>>

pub type Packing {
  pub readonly lots: Map<Text, Lot>,
  pub readonly places: Places,
  pub readonly latest: Minute?,
  return_count: Size = 0,
}
  claim every name, lot in @lots { lot.parent != name }
  claim every _, lot in @lots { @latest is some(latest) and lot.created <= latest }
  claim every _, lot in @lots {
    if lot.parent is some(parent) { @lots.get(parent) is some(source) and lot.began_as(source) }
  }

// Whether a lot was wherever `source` was, until it was split off.
pub spec fn Lot.began_as(self, source: Lot) -> Bool {
  every past: Int {
    past >= @created or @inside.at(past) == source.inside.at(past)
  }
}

pub type Conflict =
  | name_taken(Text)
  | no_such_lot(Text)
  | no_such_place(Text)
  | no_such_item(Text)
  | finished(Text)
  | moved_twice(Text)
  | inside_itself(Text)
  | never_split(Text)

pub fn Conflict.message(self) -> Text {
  match self {
    :name_taken(name) => "there's already a lot or a place named {name}"
    :no_such_lot(name) => "no lot named {name} has been received or split off by then"
    :no_such_place(name) => "there's no place named {name}"
    :no_such_item(name) => "{name} isn't a place, or a lot that exists by then"
    :finished(name) => "{name} is already finished by then"
    :moved_twice(name) => "{name} is put somewhere twice in the same minute"
    :inside_itself(name) => "{name} would be inside itself"
    :never_split(name) => "{name} wasn't split off, so it has no lot to return to"
  }
}

pub fn Packing.new(place_names: [Text]) -> Packing {
  places = Map.of(place_names, name => (name, timeline.empty<Text>()))
  Packing { lots: Map(), places, latest: none }
}

// The places around a lot during one minute, innermost first.
pub spec fn Packing.whereabouts(self, lot: Lot, minute: Int) -> [Text] {
  outward(@places, lot.inside.at(minute), minute, @places.size)
}

spec fn outward(places: Places, from: Text?, minute: Int, depth: Int) -> [Text] {
  place = from else return []
  inside = places.get(place) else return []
  if depth <= 0 {
    []
  } else {
    [place] + outward(places, inside.at(minute), minute, depth - 1)
  }
}

// Whether `lot` has the same journey before `minute` as `source` had in an earlier history.
pub spec fn Packing.carries_on(self, lot: Lot, earlier: Packing, source: Lot, minute: Int) -> Bool {
  lot.product == source.product
    and lot.start == source.start
    and every past in source.start..minute {
      @whereabouts(lot, past) == earlier.whereabouts(source, past)
    }
}

spec fn agree_at(a: Places, b: Places, minute: Int) -> Bool {
  every place: Text {
    a.has(place) == b.has(place) and if a.has(place) { a[place].at(minute) == b[place].at(minute) }
  }
}

proof fn same_way_out(a: Places, b: Places, from: Text?, minute: Int, depth: Int) {
  require agree_at(a, b, minute)
  claim outward(a, from, minute, depth) == outward(b, from, minute, depth)

  if depth > 0 and from is some(place) and a.has(place) {
    same_way_out(a, b, a[place].at(minute), minute, depth - 1)
  }
}

// What a place or a lot is directly inside, over time.
pub spec fn Packing.inside(self, item: Text) -> Timeline<Text>? {
  @places.get(item) else @lots.get(item)?.inside
}

pub spec fn Packing.is_in_stock(self, name: Text) -> Bool {
  @lots.get(name) is some(lot) and lot.ending is none
}

// Whether an event agrees with the history so far.
pub spec fn Packing.allows(self, event: Event) -> Bool {
  Event { minute, item, action } = event
  match action {
    :receive(_, into) => @inside(item) is none and @places.has(into)
    :split(parent, into) => @inside(item) is none and @places.has(into) and @is_in_stock(parent)
    :move(into) => @places.has(into)
      and @inside(item) is some(inside)
      and inside.last_set() != minute
      and if @places.has(item) {
        not outward(@places, into, minute, @places.size).has(item)
      } else {
        @is_in_stock(item)
      }
    :finish => @is_in_stock(item)
    :return_to_parent =>
      @is_in_stock(item) and @lots[item].parent is some(parent) and @is_in_stock(parent)
  }
}

// Whether `after` is `before`, but in the place `into` from `minute` on.
spec fn is_put(after: Timeline<Text>, before: Timeline<Text>?, into: Text, minute: Minute) -> Bool {
  after.last_set() == minute and every each: Int {
    after.at(each)
      == if each >= minute { some(into) } else if before is some(was) { was.at(each) } else { none }
  }
}

// Whether this is `before`, with the event's item changed as the event says, and nothing else but
// what's been taken back by a lot that it's returned to.
pub spec fn Packing.is_after(self, before: Packing, event: Event) -> Bool {
  Event { minute, item, action } = event
  is_place_moved = action is :move(_) and before.places.has(item)
  taker: Text? = if action is :return_to_parent and before.lots.get(item) is some(was) {
    was.parent
  } else {
    none
  }

  @latest == minute
    and (every name: Text {
      (name == item and is_place_moved) or identical(@places.get(name), before.places.get(name))
    })
    and (every name: Text {
      (name == item and not is_place_moved)
        or name == taker
        or identical(@lots.get(name), before.lots.get(name))
    })
    and (if taker is some(parent) { @has_taken_back(before, parent, event) })
    and if is_place_moved and action is :move(into) {
      @places.has(item) and is_put(@places[item], before.places[item], into, minute)
    } else {
      @lots.get(item) is some(lot) and lot.is_after(before, event)
    }
}

// The parent gains the returned lot and all of its leftovers, and is otherwise as it was.
spec fn Packing.has_taken_back(self, before: Packing, parent: Text, event: Event) -> Bool {
  lot = @lots.get(parent) else return false
  was = before.lots.get(parent) else return false
  returned = before.lots.get(event.item) else return false
  identical(lot, Lot { ..was, last_return: lot.last_return, leftovers: lot.leftovers })
    and every name: Text {
      lot.leftovers.get(name)
        == if name == event.item or (returned.leftovers.has(name) and not was.leftovers.has(name)) {
          some(Arrival { minute: event.minute, is_direct: name == event.item })
        } else {
          was.leftovers.get(name)
        }
    }
}

spec fn Lot.is_after(self, before: Packing, event: Event) -> Bool {
  Event { minute, item, action } = event
  match action {
    :receive(product, into) => @product == product
      and @parent is none
      and @start == minute
      and @created == minute
      and @ending is none
      and @leftovers.is_empty()
      and is_put(@inside, none, into, minute)
    :split(parent, into) => before.lots.get(parent) is some(source)
      and @product == source.product
      and @parent == parent
      and @start == source.start
      and @created == minute
      and @ending is none
      and @last_return == source.last_return
      and identical(@leftovers, source.leftovers)
      and is_put(@inside, source.inside, into, minute)
    :move(into) => before.lots.get(item) is some(was)
      and identical(self, Lot { ..was, inside: @inside })
      and is_put(@inside, was.inside, into, minute)
    :finish => before.lots.get(item) is some(was)
      and identical(self, Lot { ..was, ending: :finished(minute) })
    :return_to_parent => before.lots.get(item) is some(was)
      and identical(self, Lot { ..was, ending: @ending })
      and @ending is some(:returned(back))
      and back.minute == minute
      and back.carton.lot == was.parent
  }
}

pub fn Packing.apply(edit self, event: Event) {
  // Events come in order of time, so none can undo one that's dated later.
  require if @latest is some(latest) { latest <= event.minute }

  // An event is refused exactly when it contradicts the history. Otherwise it takes effect.
  claim succeeds == (old self).allows(event)
  claim if succeeds { @is_after(old self, event) }

  // No event drops a lot or changes its past.
  claim every name, lot in old @lots {
    @lots.has(name) and @carries_on(@lots[name], old self, lot, event.minute)
  }

  // A lot that's split off has its parent's past.
  claim if succeeds and event.action is :split(parent, _) {
    @carries_on(@lots[event.item], old self, (old @lots)[parent], event.minute)
  }

  // A new lot's journey starts when it's received.
  claim if succeeds and event.action is :receive(_, _) { @lots[event.item].start == event.minute }

  Event { minute, item, action } = event
  @latest = minute
  match action {
    :receive(product, into) => @receive(item, product, into, minute)
    :split(parent, into) => @split(item, parent, into, minute)
    :move(into) if @places.has(item) => @move_place(item, into, minute)
    :move(into) if @lots.has(item) => @move_lot(item, into, minute)
    :move(_) => fail Conflict.no_such_item(item)
    :finish => @finish(item, minute)
    :return_to_parent => @return_to_parent(item, minute)
  }
}

fn Packing.receive(edit self, name: Str, product: Str, into: Str, minute: Minute) {
  proved require @latest == minute

  inside = timeline.empty<Text>()
  lot = Lot { product, parent: none, family: @lots.size, start: minute, created: minute, inside }

  @add_lot(name, lot, into)
}

// The new lot starts as a copy of its parent, and so has all of its history.
fn Packing.split(edit self, name: Str, parent: Str, into: Str, minute: Minute) {
  proved require @latest == minute

  @check_in_stock(parent)
  @add_lot(name, Lot { ..@lots[parent], parent, created: minute }, into)
}

fn Packing.add_lot(edit self, name: Str, take lot: Lot, into: Str) {
  proved require @latest == lot.created
  proved require if lot.parent is some(parent) {
    @lots.get(parent) is some(source) and lot.began_as(source)
  }

  if @lots.has(name) or @places.has(name) { fail Conflict.name_taken(name) }
  @check_place(into)
  lot.inside.set(lot.created, into)
  @lots[name] = lot
}

fn Packing.move_lot(edit self, name: Str, into: Str, minute: Minute) {
  proved require @latest == minute

  @check_in_stock(name)
  @check_place(into)
  record_move(edit @lots[name].inside, name, into, minute)
}

fn Packing.move_place(edit self, name: Str, into: Str, minute: Minute) {
  claim every lot: Lot, past: Int {
    if past < minute { @whereabouts(lot, past) == (old self).whereabouts(lot, past) }
  } by {
    same_way_out(@places, old @places, lot.inside.at(past), past, @places.size)
  }

  @check_place(into)
  if @is_within(into, name, minute) { fail Conflict.inside_itself(name) }
  record_move(edit @places[name], name, into, minute)
}

// Whether a place is `box`, or is somewhere inside it.
fn Packing.is_within(self, inner: Str, box: Str, minute: Minute) -> Bool {
  claim result == outward(@places, inner, minute, @places.size).has(box)

  var next: Text? = inner, depth = @places.size
  while next is some(place) {
    invariant outward(@places, inner, minute, @places.size).has(box)
      == outward(@places, next, minute, depth).has(box)

    if depth == 0 { panic("no place is inside itself") }
    inside = @places[place]
    if place == box { return true }
    next = inside.value_at(minute)
    depth -= 1
  }

  false
}

fn record_move(edit inside: Timeline<Text>, name: Str, into: Str, minute: Minute) {
  if inside.last_set() == minute { fail Conflict.moved_twice(name) }
  inside.set(minute, into)
}

fn Packing.finish(edit self, name: Str, minute: Minute) {
  @check_in_stock(name)
  @lots[name].ending = :finished(minute)
}

fn Packing.return_to_parent(edit self, name: Str, minute: Minute) {
  @check_in_stock(name)
  parent = @lots[name].parent else fail Conflict.never_split(name)
  @check_in_stock(parent)

  number = @return_count
  @return_count += 1
  @lots[name].ending = :returned(Return {
    number,
    minute,
    carton: Branch { lot: parent, last_return: @lots[parent].last_return },
    tray: Branch { lot: name, last_return: @lots[name].last_return },
  })

  @lots[parent].last_return = number
  brought = @lots[name].leftovers.keys()
  add_leftovers(edit @lots[parent].leftovers, brought, Arrival { minute, is_direct: false })
  @lots[parent].leftovers[name] = Arrival { minute, is_direct: true }
}

fn add_leftovers(edit leftovers: Map<Text, Arrival>, names: [Text], arrival: Arrival) {
  claim every name: Text {
    leftovers.get(name)
      == ((old leftovers).get(name) else if names.has(name) { some(arrival) } else { none })
  }

  for name in names {
    if not leftovers.has(name) { leftovers[name] = arrival }
  }
}

fn Packing.check_in_stock(self, name: Str) {
  lot = @lots.get(name) else fail Conflict.no_such_lot(name)
  if lot.ending is not none { fail Conflict.finished(name) }
}

fn Packing.check_place(self, name: Str) {
  if not @places.has(name) { fail Conflict.no_such_place(name) }
}

// A part of a journey in which neither the lot nor anything around it moves.
pub data Leg {
  from: Minute,
  until: Minute,
  places: List<Text>,  // innermost first
}

// Returns the leg of a lot's journey that begins at `from`, cut short at `limit`.
pub fn Packing.leg(self, lot: Lot, from: Minute, limit: Minute) -> Leg {
  require from < limit
  claim result.from == from and from < result.until <= limit
  claim every minute in from..result.until { result.places == @whereabouts(lot, minute) }

  (innermost, repacked) = lot.inside.stretch(from, limit)
  var leg = Leg { from, until: repacked, places: [] }, next = innermost
  while next is some(place) {
    invariant every minute in from..leg.until {
      @whereabouts(lot, minute)
        == leg.places + outward(@places, next, minute, @places.size - leg.places.size)
    }

    if leg.places.size >= @places.size { panic("no place is inside itself") }
    (outer, moved) = @places[place].stretch(from, leg.until)
    leg.places.push(place)
    leg.until = moved
    next = outer
  }

  leg
}
