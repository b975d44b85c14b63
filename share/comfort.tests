import ./temperature { celsius }

pub fn felt(feeling: Feeling, degrees: Int) -> Observation {
  Observation { feeling, reading: celsius(degrees) }
}

// Has a letter for each degree from 18 to 25: c for cold, f for fine, h for hot, or else a dot.
fn picture(history: [Observation]) -> Text {
  comfort = from_history(history)
  List
    .filled_by(8, i => Text((comfort.feeling_at(celsius(18 + i))?.name else ".").first_bytes(1)))
    .join("")
}

test "nothing is known about someone who hasn't reported" { expect picture([]) == "........" }

test "cold applies to every lower temperature, and hot to every higher one" {
  expect picture([felt(:cold, 20)]) == "ccc....."
  expect picture([felt(:hot, 24)]) == "......hh"
  expect picture([felt(:cold, 21), felt(:hot, 22)]) == "cccchhhh"
}

test "fine applies at its own reading, and between two of them" {
  expect picture([felt(:fine, 21)]) == "...f...."
  expect picture([felt(:fine, 23), felt(:fine, 20)]) == "..ffff.."
}

test "a newer report that agrees with an older one takes nothing from it" {
  expect picture([felt(:cold, 21), felt(:cold, 18), felt(:hot, 23), felt(:hot, 25)]) == "cccc.hhh"
}

test "a newer report overrides the whole of each one that it contradicts" {
  expect picture([felt(:cold, 22), felt(:fine, 20)]) == "..f....."
  expect picture([felt(:cold, 18), felt(:cold, 22), felt(:fine, 20)]) == "c.f....."
  expect picture([felt(:cold, 22), felt(:hot, 22)]) == "....hhhh"
  expect picture([felt(:fine, 20), felt(:hot, 22), felt(:hot, 25), felt(:cold, 23)]) == "cccccc.h"
}

test "a report stays overridden when the one that overrode it is overridden too" {
  history = [felt(:cold, 23), felt(:fine, 19), felt(:cold, 20)]
  expect which_stand(history) == [false, false, true]
  expect picture(history) == "ccc....."
}

// A narrow range makes ties and contradictions common.
type Degrees = Int where 18 <= it <= 25

// The degrees that a report speaks for.
fn covered(feeling: Feeling, degrees: Int) -> List<Int> {
  List.filled_by(8, i => 18 + i).filter(other => match feeling {
    :cold => other <= degrees
    :fine => other == degrees
    :hot => other >= degrees
  })
}

test "it matches striking out the contradicted reports one at a time" (
  reports: List<(Feeling, Degrees)>,
) {
  var kept = List<(Feeling, List<Int>)>()
  for (feeling, degrees) in reports {
    range = covered(feeling, degrees)
    kept.retain(older => older.0 == feeling or not older.1.any(it => range.has(it)))
    kept.push((feeling, range))
  }

  comfort = from_history(reports.map(((feeling, degrees)) => felt(feeling, degrees)))
  fine = kept.filter(it => it.0 is :fine).flat_map(it => it.1)
  for degrees in 18..=25 {
    is_fine = fine.any(it => it <= degrees) and fine.any(it => it >= degrees)
    expected: Feeling? = if is_fine { :fine } else { kept.first_where(it => it.1.has(degrees))?.0 }
    expect comfort.feeling_at(celsius(degrees)) == expected
  }
}
