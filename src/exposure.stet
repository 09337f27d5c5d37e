// The totals for a run of minutes.
import ./kinetic { MinutesByTemperature }
import ./minutes { Minutes }
import ./temperatures { Celsius, Extremes }

pub type Exposure {
  // Each minute's temperature, or none if it's unknown. The claims tie every total to this.
  pub readonly counted: ProofOnly<List<Extremes?>> = proof_only([]),
  pub readonly unknown: Minutes = 0,
  pub readonly minutes_at: MinutesByTemperature = Map(),  // by each minute's hottest reading
  pub readonly extremes: Extremes? = none,
}
  claim @unknown == @counted.count(minute => minute is none)
  claim @unknown + @minutes_at.values().sum() == @counted.size
  claim every limit: Celsius {
    @minutes_at.entry_list().sum(entry => if entry.key > limit { entry.value } else { 0 })
      == count_above(@counted, limit)
  }
  claim every minute in @counted {
    if minute is some(logged) { @extremes is some(all) and all.includes(logged) }
  }
  claim if @extremes is some(all) {
    (any minute in @counted { minute is some(logged) and logged.hottest == all.hottest })
      and (any minute in @counted { minute is some(logged) and logged.coldest == all.coldest })
  }

pub spec fn count_above(counted: [Extremes?], limit: Celsius) -> Int {
  counted.count(minute => minute is some(logged) and logged.hottest > limit)
}

pub spec fn steady(temperature: Extremes?, length: Int) -> [Extremes?] {
  range_list(0, length).map(_ => temperature)
}

pub fn Exposure.new() -> Exposure {
  claim result.counted.size == 0

  Exposure {}
}

// Counts some minutes at one temperature, or as unknown if there's none.
pub fn Exposure.add(edit self, temperature: Extremes?, length: Minutes) {
  require length > 0
  claim @counted == old @counted + steady(temperature, length)

  @counted = proof_only(@counted + steady(temperature, length))
  if temperature is some(logged) {
    @minutes_at.get_or_insert(logged.hottest, 0) += length
    @extremes = logged.widened(@extremes)
  } else {
    @unknown += length
  }
}

pub fn Exposure.logged(self) -> Minutes {
  claim result + @unknown == @counted.size

  @minutes_at.values().sum()
}

pub fn Exposure.minutes_above(self, limit: Celsius) -> Minutes {
  claim result == count_above(@counted, limit)

  @minutes_at.entry_list().sum(entry => if entry.key > limit { entry.value } else { 0 })
}
