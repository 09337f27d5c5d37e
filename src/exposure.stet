// The totals for a run of minutes.
import ./kinetic { MinutesByTemperature }
import ./minutes { Minutes }
import ./temperatures { Celsius, Extremes }

pub type Exposure {
  pub readonly unknown: Minutes = 0,
  pub readonly minutes_at: MinutesByTemperature = Map(),  // by each minute's hottest reading
  pub readonly extremes: Extremes? = none,
}

pub fn Exposure.new() -> Exposure { Exposure {} }

// Counts some minutes at one temperature, or as unknown if there's none.
pub fn Exposure.add(edit self, temperature: Extremes?, length: Minutes) {
  require length > 0

  if temperature is some(logged) {
    @minutes_at.get_or_insert(logged.hottest, 0) += length
    @extremes = logged.widened(@extremes)
  } else {
    @unknown += length
  }
}

pub fn Exposure.logged(self) -> Minutes { @minutes_at.values().sum() }

pub fn Exposure.minutes_above(self, limit: Celsius) -> Minutes {
  @minutes_at.entry_list().sum(entry => if entry.key > limit { entry.value } else { 0 })
}
