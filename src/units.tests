import random
import ./samples { Source, field_of }

fn figures(values: [F64]) -> Figures {
  field_of(values).kept.ordinary else panic("there are numbers")
}

fn explained(source: Source, days: Int, convert: fn(F64) -> F64) -> Text? {
  var rng = random.new(days)
  past = List.filled_by(days, _ => figures(source.day(edit rng, 1000)))
  normal = Baseline.of(past) else panic("there are days")
  explanation(figures(source.day(edit rng, 1000).map(x => convert(x))), normal)?.wording
}

test "common changes of units are named" {
  days = each(1, 10)
  expect explained(:temperature, days, x => x * 9.0 / 5.0 + 32.0)
    == "Fahrenheit in place of Celsius"
  expect explained(:gappy, days, x => (x - 32.0) * 5.0 / 9.0) == "Celsius in place of Fahrenheit"
  expect explained(:temperature, days, x => x + 273.15) == "kelvins in place of Celsius"
  expect explained(:humidity, days, x => x / 100.0) == "the usual values divided by 100"
  expect explained(:pressure, days, x => x * 0.02953) == "inHg in place of hPa"
  expect explained(:latency, days, x => x * 1000.0) == "1,000 times the usual values"
  expect explained(:gappy, days, x => x / 0.3048) == "feet in place of meters"
  expect explained(:constant, days, x => x * 1000.0) == "1,000 times the usual values"
}

test "a change of units shows in the spread of a field whose mean is 0" {
  expect explained(:returns, 10, x => x * 100.0) == "100 times the usual values"
}

test "healthy days and other faults aren't put down to units" {
  expect explained(each(Source.all), each(1, 10), x => x) is none

  // The mean grows as it would from miles to kilometers.
  expect explained(:gappy, each(1, 10), x => x + 30.47) is none
}
