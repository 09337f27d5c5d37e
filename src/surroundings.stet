// What the places further out read while a lot's own logger was silent.
import ./temperatures { Extremes }

pub data OuterReading { place: Text, temperature: Extremes }

// If two readings tie, the one whose place is first by name counts as the more extreme.
fn OuterReading.is_hotter(self, other: OuterReading) -> Bool {
  (mine, theirs) = (@temperature.hottest, other.temperature.hottest)
  mine > theirs or (mine == theirs and @place < other.place)
}

fn OuterReading.is_colder(self, other: OuterReading) -> Bool {
  (mine, theirs) = (@temperature.coldest, other.temperature.coldest)
  mine < theirs or (mine == theirs and @place < other.place)
}

pub type Surroundings {
  pub readonly readings: ProofOnly<List<OuterReading>> = proof_only([]),
  pub readonly hottest: OuterReading? = none,
  pub readonly coldest: OuterReading? = none,
}
  claim every each in @readings { @hottest is some(most) and not each.is_hotter(most) }
  claim every each in @readings { @coldest is some(most) and not each.is_colder(most) }
  claim if @hottest is some(most) { @readings.has(most) }
  claim if @coldest is some(most) { @readings.has(most) }

pub fn Surroundings.new() -> Surroundings { Surroundings {} }

pub fn Surroundings.add(edit self, reading: OuterReading) {
  claim @readings == old @readings + [reading]

  @readings = proof_only(@readings + [reading])
  if @hottest.map(most => reading.is_hotter(most)) else true { @hottest = reading }
  if @coldest.map(most => reading.is_colder(most)) else true { @coldest = reading }
}
