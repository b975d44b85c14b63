// Counts how the people in a room, or in the whole office, would feel at each setting, and picks
// the best one.
import json { Json }
import ./comfort { Comfort }
import ./temperature { Scale, Setting, usual_setting }

// A chart of fewer people would be as good as their reports.
pub const fewest_people = 3

// How many people are known to have each feeling at one setting.
pub data Tally { key setting: Setting, cold: Size, fine: Size, hot: Size }

pub Tally is Json

pub fn Tally.bothered(self) -> Int { @cold + @hot }

// A room's chart. `people` is how many were counted, and `tallies` go from the coolest setting.
// `current` is the one for the thermostat's.
pub data Chart { people: Size, tallies: List<Tally>, best: Tally, current: Tally }

// Whether no setting suits everyone.
pub fn Chart.is_split(self) -> Bool { @best.bothered() > 0 }

pub fn Chart.needs_adjusting(self) -> Bool { @best.bothered() < @current.bothered() }

// The office has no one thermostat, and so no current setting. `usual` is the column for 20 °C,
// which its ties go toward.
pub data OfficeChart { people: Size, tallies: List<Tally>, best: Tally, usual: Tally }

// A page that was left open through an upgrade still reads that column by its old name.
pub OfficeChart is Json { usual as "current" }

pub fn of(people: [Comfort], scale: Scale, current: Setting) -> Chart {
  // Everyone is sent a chart, so it holds just these totals, and nothing about any one person.
  claim result == Chart {
    people: people.size,
    tallies: result.tallies,
    best: result.best,
    current: result.current,
  }

  // There's one column for each whole degree and for the current setting, from the coolest.
  spec columns = result.tallies.map(it => it.setting)
  claim every setting: Setting {
    columns.has(setting) == (setting == current or scale.is_whole_degree(setting))
  }

  claim temperature.is_rising(columns)

  claim are_true_of(result.tallies, people)
  claim result.current.setting == current and result.tallies.has(result.current)
  claim is_best(result.best, result.tallies, current)

  claim result.needs_adjusting()
    == any it in result.tallies { it.cold + it.hot < result.current.cold + result.current.hot }
  claim result.is_split() == every it in result.tallies { it.cold > 0 or it.hot > 0 }

  // Following the chart's advice never leaves more people bothered than there were.
  claim result.best.bothered() <= result.current.bothered()

  tallies = scale.settings_with([current]).map(setting => tally(people, setting))
  best = best_of(tallies, current)
  Chart { people: people.size, tallies, best, current: tally(people, current) }
}

pub fn of_office(people: [Comfort], scale: Scale) -> OfficeChart {
  // As with a room's, it holds just these totals.
  claim result == OfficeChart {
    people: people.size,
    tallies: result.tallies,
    best: result.best,
    usual: result.usual,
  }

  // There's one column for each whole degree, from the coolest, and none for a room's setting.
  spec columns = result.tallies.map(it => it.setting)
  claim every setting: Setting { columns.has(setting) == scale.is_whole_degree(setting) }
  claim temperature.is_rising(columns)

  claim are_true_of(result.tallies, people)
  claim Scale.celsius.reading(20) == result.usual.setting and result.tallies.has(result.usual)
  claim is_best(result.best, result.tallies, result.usual.setting)

  tallies = scale.settings().map(setting => tally(people, setting))
  best = best_of(tallies, usual_setting)
  OfficeChart { people: people.size, tallies, best, usual: tally(people, usual_setting) }
}

fn best_of(tallies: [Tally], toward: Setting) -> Tally {
  tallies.min_by(it => (it.bothered(), -it.fine, (it.setting - toward).abs()))
    else panic("a chart has a column for each degree")
}

fn tally(people: [Comfort], setting: Setting) -> Tally {
  Tally {
    setting,
    cold: people.count(person => person.is_cold(setting)),
    fine: people.count(person => person.is_fine(setting)),
    hot: people.count(person => person.is_hot(setting)),
  }
}

// ## The rules in NOTES.md, which the claims above compare the code with

// Each column has the right counts, and none counts more people than there are.
spec fn are_true_of(tallies: [Tally], people: [Comfort]) -> Bool {
  are_consistent = every person in people { comfort.is_consistent(person) }
  every it in tallies {
    is_true_of(it, people) and (not are_consistent or it.cold + it.fine + it.hot <= people.size)
  }
}

spec fn is_true_of(counts: Tally, people: [Comfort]) -> Bool {
  counts == Tally {
    setting: counts.setting,
    cold: people.count(person => person.is_cold(counts.setting)),
    fine: people.count(person => person.is_fine(counts.setting)),
    hot: people.count(person => person.is_hot(counts.setting)),
  }
}

// No column bothers fewer, and it wins any tie.
spec fn is_best(best: Tally, tallies: [Tally], toward: Setting) -> Bool {
  tallies.has(best) and every other in tallies {
    other == best
      or best.cold + best.hot < other.cold + other.hot
      or (best.cold + best.hot == other.cold + other.hot and wins_tie(best, other, toward))
  }
}

// A tie goes to where most are known to be fine, then to the nearest to `toward`, and then to the
// cooler.
spec fn wins_tie(winner: Tally, loser: Tally, toward: Setting) -> Bool {
  if winner.fine != loser.fine { return winner.fine > loser.fine }
  (to_winner, to_loser) = ((winner.setting - toward).abs(), (loser.setting - toward).abs())
  if to_winner != to_loser { return to_winner < to_loser }
  winner.setting < loser.setting
}
