// Temperatures, and the two scales that thermometers show them in.

// A temperature counts tenths of a degree Fahrenheit, since every whole degree of either scale is a
// whole number of those. So an office can switch scales, and nothing that's saved gets rounded.
pub type Temperature = Int
  where 320 <= it <= 1130, "A reading has to be from 0 to 45 °C, which is 32 to 113 °F."

// A temperature that a thermostat can be set to.
pub type Setting = Int
  where 590 <= it <= 860, "A setting has to be from 15 to 30 °C, which is 59 to 86 °F."

// This is 20 °C, which is also a whole 68 °F.
pub const usual_setting: Setting = 680

// `zero` is the scale's 0°, and `step` is one of its degrees, both in a Temperature's units.
pub table Scale | symbol: Str | zero: Int | step: Int | lowest: Int | highest: Int {
  celsius       | "°C"        | 320       | 18        | 0           | 45
  fahrenheit    | "°F"        | 0         | 10        | 32          | 113
}

// Returns none for a reading that no room could have.
pub fn Scale.reading(self, degrees: Int) -> Temperature? {
  spec exact = @exactly(degrees)
  claim if result is some(it) { it == exact } else { not 320 <= exact <= 1130 }

  if not @lowest <= degrees <= @highest { return none }
  Temperature.of(@zero + degrees * @step)
}

pub fn Scale.nearest_degree(self, temperature: Temperature) -> Int {
  (temperature - @zero + @step / 2) / @step
}

// Every whole degree that a thermostat can be set to, from the coolest.
pub fn Scale.settings(self) -> List<Setting> {
  claim every setting: Setting { result.has(setting) == @is_whole_degree(setting) }
  claim is_rising(result)

  var settings = List<Setting>()
  for degrees in @lowest..=@highest {
    invariant every setting: Setting {
      settings.has(setting) == (@is_whole_degree(setting) and setting < @exactly(degrees))
    }

    if Setting.of(@zero + degrees * @step) is some(setting) { settings.push(setting) }
  }

  settings
}

// Adds those of `others` that lie between two degrees, as a thermostat's setting may after a change
// of scale.
pub fn Scale.settings_with(self, others: [Setting]) -> List<Setting> {
  claim every setting: Setting {
    result.has(setting) == (others.has(setting) or @is_whole_degree(setting))
  }

  claim is_rising(result)

  var settings = @settings()
  for other in others {
    invariant settings.all_distinct(it => it)

    if not settings.has(other) { settings.push(other) }
  }

  settings.sorted()
}

// Gives "21", or "69.8" for a temperature that isn't a whole degree in this scale.
pub fn Scale.number(self, temperature: Temperature) -> Text {
  tenths = ((temperature - @zero) * 10 + @step / 2) / @step
  if tenths % 10 == 0 { "{tenths / 10}" } else { "{tenths / 10}.{tenths % 10}" }
}

pub fn Scale.show(self, temperature: Temperature) -> Text { "{@number(temperature)}{@symbol}" }

// ## What the claims mean by a degree
// These don't read Scale's columns, so that a wrong number there can't pass.

spec fn Scale.exactly(self, degrees: Int) -> Int {
  match self {
    :celsius => 320 + 18 * degrees
    :fahrenheit => 10 * degrees
  }
}

pub spec fn Scale.is_whole_degree(self, setting: Setting) -> Bool {
  match self {
    :celsius => (setting - 320) % 18 == 0
    :fahrenheit => setting % 10 == 0
  }
}

// Whether they go from the coolest, with none twice.
pub spec fn is_rising(settings: [Setting]) -> Bool {
  every j in 0..settings.size {
    every i in 0..j { settings[i] < settings[j] }
  }
}
