// The totals for a run of minutes.
import ./kinetic { MinutesByTemperature }
import ./minutes { Minutes }
import ./peaks { Peaks }
import ./surroundings { OuterReading }
import ./temperatures { Celsius, Extremes }

pub type Exposure {
  // Each minute's temperature, or none if it's unknown. The claims tie every total to this.
  pub readonly counted: ProofOnly<List<Extremes?>> = proof_only([]),
  pub readonly unknown: Minutes = 0,
  pub readonly minutes_at: MinutesByTemperature = Map(),  // by each minute's hottest reading
  pub readonly peaks: Peaks = Peaks.new(),
}
  claim @unknown == @counted.count(minute => minute is none)
  claim @unknown + @minutes_at.values().sum() == @counted.size
  claim every temperature: Celsius {
    (@minutes_at.get(temperature) else 0) == count_at(@counted, temperature)
  }
  claim every _, minutes in @minutes_at { minutes > 0 }
  claim kinetic.weighted_sum(@minutes_at) == total_heat(@counted)
  claim every limit: Celsius {
    @minutes_at.entry_list().sum(entry => if entry.key > limit { entry.value } else { 0 })
      == count_above(@counted, limit)
  }
  claim every minute in @counted {
    if minute is some(logged) { @peaks.extremes is some(all) and all.includes(logged) }
  }

// The figures that a product's allowances limit over a whole journey.
pub data Totals { unknown: Minutes, hot: Minutes, mkt: Celsius? }

pub spec fn Totals.is_at_least(self, other: Totals) -> Bool {
  @unknown >= other.unknown
    and @hot >= other.hot
    and if other.mkt is some(theirs) { @mkt is some(mine) and mine >= theirs }
}

pub spec fn count_logged(counted: [Extremes?]) -> Int {
  counted.count(minute => minute is not none)
}

spec fn count_at(counted: [Extremes?], temperature: Celsius) -> Int {
  counted.count(minute => minute is some(logged) and logged.hottest == temperature)
}

// The sum of the logged minutes' temperatures, in hundredths of a degree.
pub spec fn total_heat(counted: [Extremes?]) -> Int {
  counted.sum(minute => if minute is some(logged) { logged.hottest.units } else { 0 })
}

pub spec fn count_above(counted: [Extremes?], limit: Celsius) -> Int {
  counted.count(minute => minute is some(logged) and logged.hottest > limit)
}

pub spec fn steady(temperature: Extremes?, length: Int) -> [Extremes?] {
  range_list(0, length).map(_ => temperature)
}

pub fn Exposure.new() -> Exposure {
  claim result.counted.size == 0

  Exposure {}
}

// Counts some minutes at one temperature, or as unknown if there's none.
pub fn Exposure.add(edit self, temperature: Extremes?, length: Minutes) {
  require length > 0
  claim @counted == old @counted + steady(temperature, length)
  claim every reading: Extremes {
    @peaks.felt.has(reading) == ((old @peaks.felt).has(reading) or temperature == reading)
  }

  @counted = proof_only(@counted + steady(temperature, length))
  if temperature is some(logged) {
    @minutes_at.get_or_insert(logged.hottest, 0) += length
    prove total_heat(steady(temperature, length)) == logged.hottest.units * length
    prove kinetic.weighted_sum(@minutes_at)
      == kinetic.weighted_sum(old @minutes_at) + logged.hottest.units * length
    prove every limit: Celsius {
      count_above(steady(temperature, length), limit)
        == if logged.hottest > limit { length } else { 0 }
    }

    prove every limit: Celsius {
      @minutes_at.entry_list().sum(entry => if entry.key > limit { entry.value } else { 0 })
        == (old @minutes_at).entry_list()
            .sum(entry => if entry.key > limit { entry.value } else { 0 })
          + if logged.hottest > limit { length } else { 0 }
    }

    @peaks.feel(logged)
  } else {
    @unknown += length
  }
}

// Takes in a temperature for the absolute limits alone. It adds no time.
pub fn Exposure.feel(edit self, reading: Extremes) {
  claim @peaks.felt == old @peaks.felt + [reading] and @counted == old @counted

  @peaks.feel(reading)
}

pub fn Exposure.add_outside(edit self, reading: OuterReading) {
  claim @peaks.outside.readings == old @peaks.outside.readings + [reading]
  claim @peaks.felt == old @peaks.felt and identical(self, Exposure { ..old self, peaks: @peaks })

  @peaks.add_outside(reading)
}

pub fn Exposure.logged(self) -> Minutes {
  claim result + @unknown == @counted.size

  @minutes_at.values().sum()
}

pub fn Exposure.minutes_above(self, limit: Celsius) -> Minutes {
  claim result == count_above(@counted, limit)

  @minutes_at.entry_list().sum(entry => if entry.key > limit { entry.value } else { 0 })
}

// Whether `mkt` could be the mean kinetic temperature of these minutes. There is one if any minute
// is logged, and it lies from their plain average, rounded down, to the hottest of them.
pub spec fn could_be_mkt(mkt: Celsius?, counted: [Extremes?]) -> Bool {
  mean = mkt else return every minute in counted { minute is none }
  (mean.units + 1) * count_logged(counted) > total_heat(counted)
    and any minute in counted { minute is some(logged) and mean <= logged.hottest }
}

// Whether `kinetic.mean` was given just these minutes, each once, and answered `mkt`.
pub spec fn was_averaged(counted: [Extremes?], mkt: Celsius?) -> Bool {
  any kinetic.mean(minutes_at) returned answer {
    answer == mkt and every temperature: Celsius {
      (minutes_at.get(temperature) else 0) == count_at(counted, temperature)
    }
  }
}

pub fn Exposure.mkt(self) -> Celsius? {
  claim was_averaged(@counted, result) and could_be_mkt(result, @counted)

  kinetic.mean(@minutes_at)
}

pub fn Exposure.totals(self, hot_above: Celsius) -> Totals {
  claim result.unknown == @counted.count(minute => minute is none)
  claim result.hot == count_above(@counted, hot_above)
  claim was_averaged(@counted, result.mkt) and could_be_mkt(result.mkt, @counted)

  Totals { unknown: @unknown, hot: @minutes_above(hot_above), mkt: @mkt() }
}
