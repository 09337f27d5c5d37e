// A value that changes over time, such as the box that a lot is in, or a storeroom's temperature.
// Each minute has one value, or none.
import ./minutes { Minute }

type Change<T> { from: Minute, value: T? }

pub type Timeline<T> { changes: List<Change<T>> }
  claim every i in 0..@changes.size, j in 0..i { @changes[j].from <= @changes[i].from }

pub fn empty<T>() -> Timeline<T> {
  claim every minute: Int { result.at(minute) is none }

  Timeline { changes: [] }
}

pub spec fn Timeline.at(self, minute: Int) -> T? {
  latest = try @changes.find_last_where(change => change.from <= minute)
  @changes[latest].value
}

// Sets the value for all time from `from` on.
pub fn Timeline.set(edit self, from: Minute, take value: T?) {
  claim every minute: Int {
    identical(@at(minute), if minute < from { (old self).at(minute) } else { old value })
  }

  claim @last_set() == from

  @changes.truncate(@changes.partition_point(change => change.from < from))
  @changes.push(Change { from, value })
}

// Returns the value at `from`, and the minute at which it's next set, or `limit` if that's sooner.
pub fn Timeline.stretch<T: Copy>(self, from: Minute, limit: Minute) -> (T?, Minute) {
  require from <= limit
  claim min(from + 1, limit) <= result.1 <= limit
  claim identical(@at(from), result.0)
  claim every minute in from..result.1 { identical(@at(minute), result.0) }

  var next: Size = 0
  @next_stretch(from, limit, edit next)
}

// The same, for a walk through time. `next` keeps the walk's place, which saves a search.
pub fn Timeline.next_stretch<T: Copy>(
  self,
  from: Minute,
  limit: Minute,
  edit next: Size,
) -> (T?, Minute) {
  require from <= limit
  claim min(from + 1, limit) <= result.1 <= limit
  claim identical(@at(from), result.0)
  claim every minute in from..result.1 { identical(@at(minute), result.0) }

  if next + 1 < @changes.size and @changes[next].from <= from < @changes[next + 1].from {
    next += 1
  } else {
    next = @changes.partition_point(change => change.from <= from)
  }

  value = if next > 0 { @changes[next - 1].value } else { none }
  until = if next < @changes.size { min(@changes[next].from, limit) } else { limit }
  (value, until)
}

pub fn Timeline.last_set(self) -> Minute? { @changes.last()?.from }

pub fn Timeline.value_at<T: Copy>(self, minute: Minute) -> T? {
  claim identical(result, @at(minute))

  next = @changes.partition_point(change => change.from <= minute)
  if next > 0 { @changes[next - 1].value } else { none }
}
