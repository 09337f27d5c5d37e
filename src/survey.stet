// Measures many lots' journeys without going over the same minutes again. A tray has its carton's
// journey up to the split, and is judged along with every tray that came back before it.
import ./exposure { Exposure }
import ./journey { Tracking }
import ./minutes { Minute }
import ./packing { Lot }
import ./peaks { Peaks }
import ./temperatures { Celsius, Extremes }

data Progress { until: Minute, total: Frozen<Exposure> }

pub type Survey {
  pub readonly tracking: read Tracking,
  // For a lot and a minute, what has been measured from then on, shortest first.
  kept: Map<(Text, Minute), List<Progress>>,
}
  claim every key, found in @kept {
    every progress in found { is_of(progress, @tracking, key.0, key.1) }
  }

spec fn is_of(progress: Progress, tracking: Tracking, name: Text, from: Minute) -> Bool {
  lot = tracking.packing.lots.get(name) else return false
  from <= progress.until and tracking.is_measured(progress.total.value, lot, from, progress.until)
}

pub fn Survey.new(tracking: Tracking) -> Survey {
  claim identical(result.tracking, tracking)

  Survey { tracking, kept: Map() }
}

// Measures a part of a lot's journey, as if the journey began at `from`.
//
// This and `measure_shared` call each other. A lot's minutes before its split are its parent's, so
// it asks for them as a shared part, which is kept for the parent's other splits. If that part
// isn't kept yet, it's measured here in turn. Each round goes back a generation, so the calls end.
pub fn Survey.measure(edit self, name: Str, from: Minute, until: Minute) -> Exposure {
  require @tracking.packing.lots[name].start <= from <= until
  claim identical(@tracking, old @tracking)
  claim @tracking.packing.lots.get(name) is some(lot)
    and @tracking.is_measured(result, lot, from, until)

  lot = @tracking.packing.lots[name]
  var total = Exposure.new(), reached = from
  if @furthest(name, from, until) is some(found) {
    (total, reached) = (found.total.value, found.until)
  } else if lot.parent is some(parent) and from < lot.created {
    reached = min(lot.created, until)
    total = @measure_shared(parent, from, reached).value
    proof journey.measured_before_split(
      @tracking,
      total,
      lot,
      @tracking.packing.lots[parent],
      from,
      reached,
    )
  }

  @tracking.carry_on(lot, reached, until, edit total)
  total
}

// The same, for a part that other lots will need too, and so is kept.
pub fn Survey.measure_shared(
  edit self,
  name: Str,
  from: Minute,
  until: Minute,
) -> Frozen<Exposure> {
  require @tracking.packing.lots[name].start <= from <= until
  claim identical(@tracking, old @tracking)
  claim @tracking.packing.lots.get(name) is some(lot)
    and @tracking.is_measured(result.value, lot, from, until)

  if @furthest(name, from, until) is some(found) and found.until == until { return found.total }
  total = Frozen.of(@measure(name, from, until))
  edit kept = @kept.get_or_insert((name, from), [])
  kept.insert(kept.partition_point(each => each.until < until), Progress { until, total })
  total
}

// The longest part that's kept from `from` on, and doesn't go past `until`.
fn Survey.furthest(self, name: Str, from: Minute, until: Minute) -> read Progress? {
  claim if result is some(found) { found.until <= until and is_of(found, @tracking, name, from) }

  kept = try @kept.get((name, from))
  kept.last_where(each => each.until <= until)
}

// The peaks of a lot's own journey, `total`, and of its leftovers' while they were away.
pub fn Survey.worst_peaks(edit self, lot: Lot, total: Exposure, until: Minute) -> Peaks {
  proved require @tracking.is_measured(total, lot, lot.start, lot.end_by(until))
  claim identical(@tracking, old @tracking)
  claim @tracking.has_peaks(result, lot, until)
  claim every low: Celsius, high: Celsius {
    result.is_between(low, high)
      == (total.peaks.is_between(low, high)
        and @tracking.are_leftovers_between(lot, until, low, high))
  }

  proof journey.measured_peaks(@tracking, total, lot, lot.start, lot.end_by(until))
  var found = total.peaks
  leftovers = lot.leftovers_by(until)
  for index, name in leftovers {
    invariant identical(@tracking, old @tracking)
    invariant every low: Celsius, high: Celsius {
      found.is_between(low, high)
        == (total.peaks.is_between(low, high) and every done in leftovers[..index] {
          @tracking.was_away_between(done, until, low, high)
        })
    }

    returned = @tracking.packing.lots[name]
    away = @measure_shared(name, returned.created, returned.end_by(until))
    proof journey.measured_peaks(
      @tracking,
      away.value,
      returned,
      returned.created,
      returned.end_by(until),
    )
    found.include(away.peaks)
  }

  found
}
