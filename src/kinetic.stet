// Mean kinetic temperature (MKT): the steady temperature that would age a product as much as the
// varying one did. With each minute's temperature T in kelvins,
//
//   MKT = (ΔH/R) / -log(the mean of exp(-(ΔH/R) / T))
import ./glibc { Glibc }
import ./temperatures { Celsius, Degrees }

// ΔH/R in kelvins, for the customary activation energy of 83.144 kJ/mol.
const activation = 10_000.0
const zero_celsius = 273.15

pub type MinutesByTemperature = Map<Celsius, Int>

// The sum of every minute's temperature, in hundredths of a degree.
pub spec fn weighted_sum(minutes_at: MinutesByTemperature) -> Int {
  minutes_at.entry_list().sum(entry => entry.key.units * entry.value)
}

// Whether `answer` is neither below the plain average, rounded down, nor above the hottest minute.
pub spec fn is_plausible(answer: Celsius, minutes_at: MinutesByTemperature) -> Bool {
  (answer.units + 1) * minutes_at.values().sum() > weighted_sum(minutes_at)
    and any temperature, _ in minutes_at { answer <= temperature }
}

// Returns the mean to the nearest hundredth of a degree, or none if there's nothing to average.
pub fn mean(minutes_at: MinutesByTemperature) -> Celsius? {
  require every _, minutes in minutes_at { minutes > 0 }
  claim (result is none) == minutes_at.is_empty()
  claim if result is not none { Glibc.exp_each called and Glibc.log called }

  // C isn't proved, so this holds because its answer is checked.
  claim if result is some(answer) { is_plausible(answer, minutes_at) }

  temperatures = minutes_at.keys().sorted()
  hottest = try temperatures.last()

  // Rates are relative to the hottest minute's, so that their sum can't underflow to zero.
  var rates = temperatures.map(temperature => exponent(hottest) - exponent(temperature))
  Glibc.exp_each(edit rates)

  var total = 0.0, minutes = 0.0
  for index, temperature in temperatures {
    total += rates[index] * F64(minutes_at[temperature])
    minutes += F64(minutes_at[temperature])
  }

  plain = plain_average(minutes_at)
  kelvins = activation / (exponent(hottest) - Glibc.log(total / minutes))
  if Degrees.from_float(kelvins - zero_celsius, :half_up) is some(answer)
      and plain <= answer.units <= hottest.units {
    proof at_least(answer.units + 1, plain + 1, minutes_at.values().sum())
    return answer
  }

  panic("the C library's answers give a mean below the plain average, or above the hottest minute")
}

// How much each part of a journey ages a product, in minutes at the hottest temperature of them
// all. The more that some parts age it for each of their minutes, the higher their mean.
pub fn aging(parts: [read MinutesByTemperature]) -> List<F64> {
  var seen = Set<Celsius>()
  for part in parts { seen.extend(part.keys()) }
  temperatures = seen.keys()
  hottest = temperatures.max() else return parts.map(_ => 0.0)
  var rates = temperatures.map(temperature => exponent(hottest) - exponent(temperature))
  Glibc.exp_each(edit rates)

  var rate_at = Map<Celsius, F64>()
  for index, temperature in temperatures { rate_at[temperature] = rates[index] }
  parts.map(part => part.entry_list().sum(entry => rate_at[entry.key] * F64(entry.value)))
}

// In hundredths of a degree, rounded down.
fn plain_average(minutes_at: MinutesByTemperature) -> Int {
  require minutes_at.values().sum() > 0
  claim (result + 1) * minutes_at.values().sum() > weighted_sum(minutes_at)

  total = minutes_at.entry_list().sum(entry => entry.key.units * entry.value)
  total.floor_div(minutes_at.values().sum())
}

fn exponent(temperature: Celsius) -> F64 { activation / (F64(temperature) + zero_celsius) }

proof fn at_least(a: Int, b: Int, n: Int) {
  require a >= b, n >= 0
  claim a * n >= b * n
}
