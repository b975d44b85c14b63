import ./comfort { felt }
import ./temperature { celsius }

fn person(cold_up_to: Int, hot_from: Int) -> Comfort {
  comfort.from_history([felt(:cold, cold_up_to), felt(:hot, hot_from)])
}

test "each person counts once at each degree that bothers them" {
  chart = of([person(16, 28), person(18, 27), person(18, 30)], :celsius, celsius(18))
  expect chart.tallies.map(it => it.cold) == [3, 3, 2, 2, 0, 0, 0, 0, 0, 0, 0, 0, 0, 0, 0, 0]
  expect chart.tallies.map(it => it.hot) == [0, 0, 0, 0, 0, 0, 0, 0, 0, 0, 0, 0, 1, 2, 2, 3]
  expect chart.current.bothered() == 2
}

test "a room isn't split if a single degree suits everyone" {
  chart = of([person(21, 26), person(18, 23), person(19, 25)], :celsius, celsius(18))
  expect chart.best.setting == celsius(22) and not chart.is_split()
}

test "in a split room, the best setting bothers the fewest" {
  chart = of([person(23, 25), person(23, 26), person(17, 21)], :celsius, celsius(19))
  expect chart.best == Tally { setting: celsius(24), cold: 0, fine: 0, hot: 1 }
  expect chart.is_split()
}

test "a tie goes to where most people are fine" {
  content = comfort.from_history([felt(:fine, 23)])
  expect of([person(18, 26), content], :celsius, celsius(20)).best.setting == celsius(23)
}

test "being fine doesn't outweigh someone who is bothered" {
  content = comfort.from_history([felt(:fine, 26)])
  expect of([person(18, 26), content, content], :celsius, celsius(20)).best.setting == celsius(20)
}

test "a tie then goes to the smallest change, and then to the cooler setting" {
  (current, best) = each((16, 19), (22, 22), (29, 25))
  expect of([person(18, 26)], :celsius, celsius(current)).best.setting == celsius(best)
  expect of([person(22, 28), person(16, 22)], :celsius, celsius(22)).best.setting == celsius(21)
}

test "a thermostat that's set between two degrees is charted, and can be best" {
  chart = of([person(21, 22)], :celsius, 710)
  expect chart.tallies[6..9].map(it => Scale.celsius.number(it.setting)) == ["21", "21.7", "22"]
  expect chart.best.setting == 710 and not chart.is_split()
}
