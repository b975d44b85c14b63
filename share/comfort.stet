// Works out from one person's reports which temperatures are known to bother them.
import json { Json }
import ./temperature { Temperature }

pub table Feeling | label: Str {
  cold            | "Cold"
  fine            | "Fine"
  hot             | "Hot"
}

// What a report says: how someone felt, and what the thermometer read.
pub data Observation { feeling: Feeling, reading: Temperature }

// What some observations add up to. A limit is none if none of them had that feeling.
pub data Comfort {
  cold_up_to: Temperature? = none,
  fine_from: Temperature? = none,
  fine_up_to: Temperature? = none,
  hot_from: Temperature? = none,
}

// A saved Comfort is sent whole to the person whom it describes.
pub Comfort is Json

pub fn Comfort.is_unknown(self) -> Bool { self == Comfort {} }

pub fn Comfort.is_cold(self, temperature: Temperature) -> Bool {
  @cold_up_to is some(limit) and temperature <= limit
}

pub fn Comfort.is_hot(self, temperature: Temperature) -> Bool {
  @hot_from is some(limit) and temperature >= limit
}

// Between two temperatures that were fine, feeling cold or hot would contradict one of them.
pub fn Comfort.is_fine(self, temperature: Temperature) -> Bool {
  @fine_from is some(low) and @fine_up_to is some(high) and low <= temperature <= high
}

// Returns none where nothing is known.
pub fn Comfort.feeling_at(self, temperature: Temperature) -> Feeling? {
  claim if is_consistent(self) {
    (result == :cold) == @is_cold(temperature)
      and (result == :fine) == @is_fine(temperature)
      and (result == :hot) == @is_hot(temperature)
  }

  if @is_cold(temperature) { return :cold }
  if @is_hot(temperature) { return :hot }
  if @is_fine(temperature) { :fine } else { none }
}

// A history is one person's observations, from the oldest.
pub fn from_history(history: [Observation]) -> Comfort {
  claim is_summary(result, history, history.size)

  // Nobody has two feelings at one temperature, so nobody can be counted twice there.
  claim is_consistent(result)

  // Whatever someone said before, their latest report is believed.
  claim if history.last() is some(latest) { result.feeling_at(latest.reading) == latest.feeling }

  // The report form goes by this to tell who has no reports, and has to be warned.
  claim result.is_unknown() == history.is_empty()

  standing = which_stand(history)
  var comfort = Comfort {}
  for i, observation in history {
    invariant is_summary(comfort, history, i)
    invariant every other: Observation {
      comfort.contradicts(other)
        == any j in 0..i { stands(history, j) and disagree(history[j], other) }
    }

    invariant every t: Temperature {
      (comfort.fine_from is some(low) and low <= t) == was_fine_at_or_below(history, i, t)
        and (comfort.fine_up_to is some(high) and high >= t) == was_fine_at_or_above(history, i, t)
    }

    invariant is_consistent(comfort)

    if standing[i] { comfort.add(observation) }
  }

  comfort
}

// Says for each observation whether it still counts. This goes from the newest, and compares each
// with the limits of all that came after it, so that a long history takes only one pass.
pub fn which_stand(history: [Observation]) -> List<Bool> {
  claim result.size == history.size
  claim every i in 0..history.size { result[i] == stands(history, i) }

  var standing = List.filled(history.size, false), newer = Comfort {}
  for i in reverse 0..history.size {
    invariant every j in i..history.size { standing[j] == stands(history, j) }
    invariant every other: Observation {
      newer.contradicts(other) == any j in i..history.size { disagree(other, history[j]) }
    }

    standing[i] = not newer.contradicts(history[i])
    newer.add(history[i])
  }

  standing
}

fn Comfort.add(edit self, observation: Observation) {
  reading = observation.reading
  match observation.feeling {
    :cold => @cold_up_to = max(reading, @cold_up_to else reading)
    :hot => @hot_from = min(reading, @hot_from else reading)
    :fine => {
      @fine_from = min(reading, @fine_from else reading)
      @fine_up_to = max(reading, @fine_up_to else reading)
    }
  }
}

fn Comfort.contradicts(self, observation: Observation) -> Bool {
  reading = observation.reading
  match observation.feeling {
    :cold => @is_hot(reading) or (@fine_from is some(low) and low <= reading)
    :fine => @is_cold(reading) or @is_hot(reading)
    :hot => @is_cold(reading) or (@fine_up_to is some(high) and high >= reading)
  }
}

// ## The brief's rules, which the claims above compare the code with

spec fn applies_at(observation: Observation, temperature: Temperature) -> Bool {
  match observation.feeling {
    :cold => temperature <= observation.reading
    :fine => temperature == observation.reading
    :hot => temperature >= observation.reading
  }
}

// If two observations apply at a common temperature, one of their own readings is such a one.
spec fn disagree(a: Observation, b: Observation) -> Bool {
  a.feeling != b.feeling and (applies_at(a, b.reading) or applies_at(b, a.reading))
}

// `disagree` only tries two temperatures, and NOTES.md speaks of them all.
pub proof fn disagreeing_is_differing_somewhere(a: Observation, b: Observation) {
  claim disagree(a, b) == any t: Temperature {
    a.feeling != b.feeling and applies_at(a, t) and applies_at(b, t)
  }
}

spec fn stands(history: [Observation], i: Int) -> Bool {
  every later in i + 1..history.size { not disagree(history[i], history[later]) }
}

// Whether one of the first `count` observations stands, and gives this feeling at this temperature.
spec fn is_known(history: [Observation], count: Int, feeling: Feeling, t: Temperature) -> Bool {
  any i in 0..count {
    stands(history, i) and history[i].feeling == feeling and applies_at(history[i], t)
  }
}

spec fn was_fine_at_or_below(history: [Observation], count: Int, t: Temperature) -> Bool {
  any i in 0..count {
    stands(history, i) and history[i].feeling is :fine and history[i].reading <= t
  }
}

spec fn was_fine_at_or_above(history: [Observation], count: Int, t: Temperature) -> Bool {
  any i in 0..count {
    stands(history, i) and history[i].feeling is :fine and history[i].reading >= t
  }
}

spec fn is_summary(comfort: Comfort, history: [Observation], count: Int) -> Bool {
  every t: Temperature {
    comfort.is_cold(t) == is_known(history, count, :cold, t)
      and comfort.is_hot(t) == is_known(history, count, :hot, t)
      and comfort.is_fine(t)
        == (was_fine_at_or_below(history, count, t) and was_fine_at_or_above(history, count, t))
  }
}

pub spec fn is_consistent(comfort: Comfort) -> Bool {
  every t: Temperature {
    not (comfort.is_cold(t) and comfort.is_hot(t))
      and not (comfort.is_fine(t) and (comfort.is_cold(t) or comfort.is_hot(t)))
  }
}
