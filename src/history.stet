// Replays a whole packing history. The claims say what its entries mean, whatever their order.
import ./minutes { Minute, Seconds }
import ./packing { Conflict, Event, Packing }

pub data Entry { event: Event, seconds: Seconds, line: Int }
pub data Contradiction { conflict: Conflict, line: Int }

fn Entry.time(self) -> (Minute, Seconds) { (@event.minute, @seconds) }

// Whether an event puts `item` somewhere.
spec fn puts(event: Event, item: Text) -> Bool {
  event.item == item and event.action.destination() is not none
}

// The item is where the event put it, from that minute until it's next put somewhere.
spec fn stays_put(packing: Packing, event: Event, entries: [Entry]) -> Bool {
  into = event.action.destination() else return true
  inside = packing.inside(event.item) else return false
  every minute: Int {
    minute < event.minute or inside.at(minute) == into or any next in entries {
      puts(next.event, event.item) and event.minute < next.event.minute <= minute
    }
  }
}

// The lot is received, split off, finished or returned just as the event says.
spec fn is_recorded(packing: Packing, event: Event) -> Bool {
  Event { minute, item, action } = event
  lot = packing.lots.get(item) else return action is :move(_)
  match action {
    :receive(product, _) => lot.product == product
      and lot.parent is none
      and lot.start == minute
      and lot.created == minute
    :split(parent, _) => packing.lots.get(parent) is some(source)
      and lot.parent == parent
      and lot.product == source.product
      and lot.start == source.start
      and lot.created == minute
      and (every name, arrival in source.leftovers {
        arrival.minute >= minute or lot.leftovers.get(name) == arrival
      })
      and every past: Int {
        past >= minute or lot.inside.at(past) == source.inside.at(past)
      }
    :move(_) => true
    :finish => lot.finished() == minute and lot.ending is some(:finished(_))
    :return_to_parent => lot.finished() == minute
      and lot.ending is some(:returned(back))
      and lot.parent == back.carton.lot
      and packing.lots.get(back.carton.lot) is some(taker)
      and taker.took_back(item) == minute
      and every name, _ in lot.leftovers { taker.has_leftover(name, minute) }
  }
}

spec fn exists_at(packing: Packing, name: Text, minute: Int) -> Bool {
  lot = packing.lots.get(name) else return packing.places.has(name)
  lot.created <= minute <= (lot.finished() else minute)
}

// Nothing happens to a lot before it exists or after it's finished, and nothing goes nowhere.
spec fn is_possible(packing: Packing, event: Event) -> Bool {
  exists_at(packing, event.item, event.minute)
    and (if event.action is :split(parent, _) { exists_at(packing, parent, event.minute) })
    and if event.action.destination() is some(into) { packing.places.has(into) }
}

// No lot appears, is finished or is returned, and no place is inside another, unless an entry says
// so.
spec fn adds_nothing(packing: Packing, entries: [Entry]) -> Bool {
  (every name, _ in packing.lots {
    any each in entries {
      each.event.item == name and each.event.action is :receive(_, _) | :split(_, _)
    }
  })
    and (every name, lot in packing.lots {
      (lot.finished() is none and lot.ending is none) or any each in entries {
        each.event.item == name and each.event.action is :finish | :return_to_parent
      }
    })
    and (every _, lot in packing.lots {
      every name, _ in lot.leftovers {
        any each in entries {
          each.event.item == name and each.event.action is :return_to_parent
        }
      }
    })
    and every name, inside in packing.places {
      every minute: Int {
        inside.at(minute) is none
          or any each in entries { puts(each.event, name) and each.event.minute <= minute }
      }
    }
}

// Whether `packing` has the effect of every entry, and no other.
pub spec fn follows(packing: Packing, entries: [Entry]) -> Bool {
  (every name, _ in packing.lots { not packing.places.has(name) })
    and (every each in entries { stays_put(packing, each.event, entries) })
    and (every each in entries { is_recorded(packing, each.event) })
    and (every each in entries { is_possible(packing, each.event) })
    and adds_nothing(packing, entries)
}

spec fn has_places(packing: Packing, names: [Text]) -> Bool {
  every name: Text { packing.places.has(name) == names.has(name) }
}

pub fn replay(place_names: [Text], take entries: List<Entry>) -> Packing {
  claim if succeeds {
    follows(result, old entries) and has_places(result, place_names)
  }

  // A history is refused exactly when an event contradicts those before it.
  claim if fails { Packing.apply failed _ } else { Packing.apply never failed }

  // Entries are replayed in the order of their whole times, and only ties keep the file's order.
  claim before replay_sorted(_, ordered) {
    ordered.sorted((a, b) => a.time() < b.time())
      and keeps_ties(ordered, old entries, (a, b) => a.time() < b.time())
  }

  entries.sort_by(entry => entry.time())
  packing = replay_sorted(place_names, entries)
  proof follows_in_any_order(packing, entries, old entries)
  packing
}

proof fn follows_in_any_order(packing: Packing, ordered: [Entry], entries: [Entry]) {
  require follows(packing, ordered), is_permutation(ordered, entries)
  claim follows(packing, entries)
}

// What lets a history be carried on: nothing in it is later than its latest minute.
spec fn is_settled(packing: Packing, entries: [Entry]) -> Bool {
  (every each in entries {
    packing.latest is some(latest) and each.event.minute <= latest
  })
    and (every _, lot in packing.lots {
      every _, arrival in lot.leftovers {
        packing.latest is some(latest) and arrival.minute <= latest
      }
    })
    and every each in entries {
      each.event.action is :finish | :return_to_parent
        or (packing.inside(each.event.item) is some(inside)
          and inside.last_set() is some(last)
          and packing.latest is some(latest)
          and each.event.minute <= last <= latest)
    }
}

fn replay_sorted(place_names: [Text], entries: [Entry]) -> Packing {
  claim if succeeds { follows(result, entries) and has_places(result, place_names) }

  var packing = Packing.new(place_names)
  for index, entry in entries {
    invariant has_places(packing, place_names)
    invariant is_settled(packing, entries[..index])
    invariant follows(packing, entries[..index])

    spec before = packing
    packing.apply(entry.event) catch conflict { fail Contradiction { conflict, line: entry.line } }
    proof one_more(before, packing, entries[..index], entry)
    prove entries[..index + 1] == entries[..index] + [entry]
  }

  packing
}

proof fn one_more(before: Packing, after: Packing, done: [Entry], entry: Entry) {
  require is_settled(before, done), follows(before, done)
  require before.allows(entry.event), after.is_after(before, entry.event)
  require if before.latest is some(latest) { latest <= entry.event.minute }
  claim is_settled(after, done + [entry])
  claim every each in done + [entry] { stays_put(after, each.event, done + [entry]) }
  claim every each in done + [entry] { is_recorded(after, each.event) }
  claim every each in done + [entry] { is_possible(after, each.event) }
  claim adds_nothing(after, done + [entry])
}
