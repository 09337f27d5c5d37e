// The most extreme of the readings that the absolute limits apply to. They stand for no length of
// time, so peaks from different journeys can be put together.
import ./surroundings { OuterReading, Surroundings }
import ./temperatures { Celsius, Extremes }

pub type Peaks {
  // What the lot's own loggers read, and the extremes of that.
  pub readonly felt: ProofOnly<List<Extremes>> = proof_only([]),
  pub readonly extremes: Extremes? = none,
  // The absolute limits apply to these too, but they're in none of the lot's figures.
  pub readonly outside: Surroundings = Surroundings.new(),
}
  claim every reading in @felt { @extremes is some(all) and all.includes(reading) }
  claim if @extremes is some(all) {
    (any reading in @felt { reading.hottest == all.hottest })
      and (any reading in @felt { reading.coldest == all.coldest })
  }

// Whether the absolute limits apply to a temperature, as the lot's own or one from further out.
pub spec fn Peaks.checks(self, reading: Extremes) -> Bool {
  @felt.has(reading) or any outer in @outside.readings { outer.temperature == reading }
}

// Whether all that the absolute limits apply to lies from `low` to `high`.
pub spec fn Peaks.is_between(self, low: Celsius, high: Celsius) -> Bool {
  every reading: Extremes {
    if @checks(reading) { low <= reading.coldest and reading.hottest <= high }
  }
}

pub fn Peaks.new() -> Peaks { Peaks {} }

pub fn Peaks.feel(edit self, reading: Extremes) {
  claim @felt == old @felt + [reading]

  @felt = proof_only(@felt + [reading])
  @extremes = reading.widened(@extremes)
}

pub fn Peaks.add_outside(edit self, reading: OuterReading) {
  claim @outside.readings == old @outside.readings + [reading]
  claim identical(self, Peaks { ..old self, outside: @outside })

  @outside.add(reading)
}

pub fn Peaks.include(edit self, other: Peaks) {
  claim every low: Celsius, high: Celsius {
    @is_between(low, high) == ((old self).is_between(low, high) and other.is_between(low, high))
  }

  if other.extremes is some(extremes) { @feel(extremes) }
  if other.outside.hottest is some(outer) { @add_outside(outer) }
  if other.outside.coldest is some(outer) { @add_outside(outer) }
}
