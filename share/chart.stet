// Counts how a room's occupants would feel at each setting, and picks the best one.
import ./comfort { Comfort }
import ./temperature { Scale, Setting }

// A chart of fewer people would be as good as their reports.
pub const fewest_people = 3

// How many people are known to have each feeling at one setting.
pub data Tally { key setting: Setting, cold: Size, fine: Size, hot: Size }

pub fn Tally.bothered(self) -> Int { @cold + @hot }

// `people` is how many were counted, and `tallies` go from the coolest setting. `current` is the
// one for the thermostat's.
pub data Chart { people: Size, tallies: List<Tally>, best: Tally, current: Tally }

// Whether no setting suits everyone.
pub fn Chart.is_split(self) -> Bool { @best.bothered() > 0 }

pub fn Chart.needs_adjusting(self) -> Bool { @best.bothered() < @current.bothered() }

pub fn of(people: [Comfort], scale: Scale, current: Setting) -> Chart {
  claim result.people == people.size
  claim every setting in scale.settings() {
    any it in result.tallies { it.setting == setting }
  }

  claim every it in result.tallies { is_true_of(it, people) }
  claim result.current.setting == current and is_true_of(result.current, people)

  claim result.tallies.has(result.best)
  claim every other in result.tallies {
    result.best.cold + result.best.hot <= other.cold + other.hot
  }

  claim result.is_split() == every it in result.tallies { it.cold > 0 or it.hot > 0 }

  // Following the chart's advice never leaves more people bothered than there were.
  claim result.best.bothered() <= result.current.bothered()

  tallies = scale.settings_with(current).map(setting => tally(people, setting))
  best = tallies.min_by(it => (it.bothered(), -it.fine, (it.setting - current).abs()))
    else panic("the current setting is always charted")

  Chart { people: people.size, tallies, best, current: tally(people, current) }
}

fn tally(people: [Comfort], setting: Setting) -> Tally {
  Tally {
    setting,
    cold: people.count(person => person.is_cold(setting)),
    fine: people.count(person => person.is_fine(setting)),
    hot: people.count(person => person.is_hot(setting)),
  }
}

spec fn is_true_of(counts: Tally, people: [Comfort]) -> Bool {
  counts.cold == people.count(person => person.is_cold(counts.setting))
    and counts.hot == people.count(person => person.is_hot(counts.setting))
}
