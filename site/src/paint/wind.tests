import ../rules/storm { opening_storm }

test "arrows point along the wind, and are amber where it rises and teal where it sinks" {
  streaks = trace_streaks(opening_storm)
  for streak in streaks {
    climb = streak.points[13].y - streak.points[12].y
    if climb > 40.0 {
      expect streak.color.red > 250.0 and streak.color.blue < 100.0
    }

    if climb < -40.0 {
      expect streak.color.red < 80.0 and streak.color.green > 220.0
    }
  }

  expect streaks.count(streak => streak.color.red > 250.0) > 20
  expect streaks.count(streak => streak.color.red < 80.0) > 5
}

test "each arrow follows its own storm's wind" (storm: Storm) {
  for streak in trace_streaks(storm) {
    expect streak.points[1] == streak.points[0] + storm.wind(streak.points[0]) * 6.0
  }
}
