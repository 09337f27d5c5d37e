// Mean kinetic temperature (MKT): the steady temperature that would age a product as much as the
// varying one did. With each minute's temperature T in kelvins,
//
//   MKT = (ΔH/R) / -log(the mean of exp(-(ΔH/R) / T))
import ./glibc { Glibc }
import ./temperatures { Celsius, Degrees }

// ΔH/R in kelvins, for the customary activation energy of 83.144 kJ/mol.
const activation = 10_000.0
const zero_celsius = 273.15

pub type MinutesByTemperature = Map<Celsius, Int>

// Returns the mean to the nearest hundredth of a degree, or none if there's nothing to average.
pub fn mean(minutes_at: MinutesByTemperature) -> Celsius? {
  require every _, minutes in minutes_at { minutes > 0 }

  temperatures = minutes_at.keys().sorted()
  coldest = try temperatures.first()
  hottest = try temperatures.last()

  // Rates are relative to the hottest minute's, so that their sum can't underflow to zero.
  var rates = temperatures.map(temperature => exponent(hottest) - exponent(temperature))
  Glibc.exp_each(edit rates)

  var total = 0.0, minutes = 0.0
  for index, temperature in temperatures {
    total += rates[index] * F64(minutes_at[temperature])
    minutes += F64(minutes_at[temperature])
  }

  kelvins = activation / (exponent(hottest) - Glibc.log(total / minutes))
  if Degrees.from_float(kelvins - zero_celsius, :half_up) is some(answer)
      and coldest <= answer <= hottest {
    return answer
  }

  panic("the C library's answers give a mean outside the temperatures that it averages")
}

fn exponent(temperature: Celsius) -> F64 { activation / (F64(temperature) + zero_celsius) }
