// Counts how a room's occupants would feel at each setting, and picks the best one.
import ./comfort { Comfort }
import ./temperature { Scale, Setting }

// A chart of fewer people would be as good as their reports.
pub const fewest_people = 3

// How many people are known to have each feeling at one setting.
pub data Tally { key setting: Setting, cold: Size, fine: Size, hot: Size }

pub fn Tally.bothered(self) -> Int { @cold + @hot }

// `people` is how many were counted, and `tallies` go from the coolest setting. `current` is the
// one for the thermostat's.
pub data Chart { people: Size, tallies: List<Tally>, best: Tally, current: Tally }

// Whether no setting suits everyone.
pub fn Chart.is_split(self) -> Bool { @best.bothered() > 0 }

pub fn Chart.needs_adjusting(self) -> Bool { @best.bothered() < @current.bothered() }

pub fn of(people: [Comfort], scale: Scale, current: Setting) -> Chart {
  // Everyone is sent a chart, so it holds just these totals, and nothing about any one person.
  claim result == Chart {
    people: people.size,
    tallies: result.tallies,
    best: result.best,
    current: result.current,
  }

  // There's one column for each whole degree and for the current setting, from the coolest.
  spec columns = result.tallies.map(it => it.setting)
  claim every setting: Setting {
    columns.has(setting) == (setting == current or scale.is_whole_degree(setting))
  }

  claim temperature.is_rising(columns)

  claim every it in result.tallies { is_true_of(it, people) }
  claim result.current.setting == current and result.tallies.has(result.current)

  // No column counts more people than there are.
  claim if every person in people { comfort.is_consistent(person) } {
    every it in result.tallies { it.cold + it.fine + it.hot <= people.size }
  }

  claim result.tallies.has(result.best)
  claim every other in result.tallies {
    result.best.cold + result.best.hot <= other.cold + other.hot
  }

  claim every other in result.tallies {
    if other != result.best and other.cold + other.hot == result.best.cold + result.best.hot {
      wins_tie(result.best, other, current)
    }
  }

  claim result.needs_adjusting()
    == any it in result.tallies { it.cold + it.hot < result.current.cold + result.current.hot }
  claim result.is_split() == every it in result.tallies { it.cold > 0 or it.hot > 0 }

  // Following the chart's advice never leaves more people bothered than there were.
  claim result.best.bothered() <= result.current.bothered()

  tallies = scale.settings_with(current).map(setting => tally(people, setting))
  best = tallies.min_by(it => (it.bothered(), -it.fine, (it.setting - current).abs()))
    else panic("the current setting is always charted")

  Chart { people: people.size, tallies, best, current: tally(people, current) }
}

fn tally(people: [Comfort], setting: Setting) -> Tally {
  Tally {
    setting,
    cold: people.count(person => person.is_cold(setting)),
    fine: people.count(person => person.is_fine(setting)),
    hot: people.count(person => person.is_hot(setting)),
  }
}

spec fn is_true_of(counts: Tally, people: [Comfort]) -> Bool {
  counts == Tally {
    setting: counts.setting,
    cold: people.count(person => person.is_cold(counts.setting)),
    fine: people.count(person => person.is_fine(counts.setting)),
    hot: people.count(person => person.is_hot(counts.setting)),
  }
}

// A tie goes to where most are known to be fine, then to the smaller change, and then to the
// cooler.
spec fn wins_tie(winner: Tally, loser: Tally, current: Setting) -> Bool {
  if winner.fine != loser.fine { return winner.fine > loser.fine }
  (to_winner, to_loser) = ((winner.setting - current).abs(), (loser.setting - current).abs())
  if to_winner != to_loser { return to_winner < to_loser }
  winner.setting < loser.setting
}
