fn stock(w70: Size, bg4: Size, minimum: Minimum = 2) -> Stock {
  var ready = Map<Text, Size>()
  ready["w70"] = w70
  ready["bg4"] = bg4
  Stock { policy: Policy { team_size: 5, minimum }, ready }
}

test "sets of different models don't add up to a team" {
  expect stock(4, 4).teams() == 0
  expect stock(9, 6).teams() == 2
  expect stock(10, 5).teams() == 3
  expect Stock { ..stock(0, 0), ready: Map() }.teams() == 0
}

test "a model with no spare needs a whole team's sets for its next team" {
  expect stock(9, 5).sets_short("w70") == 1
  expect stock(9, 5).sets_short("bg4") == 5
  expect stock(9, 5).sets_short("unknown") == 5
}

test "a set can be spared if the minimum is met without it" {
  expect stock(6, 5).can_spare("w70")
  expect not stock(6, 5).can_spare("bg4")
  expect stock(10, 5).can_spare("bg4")
  expect stock(1, 0, minimum: 0).can_spare("w70")
}

test "below the minimum, not even a spare set can be spared" {
  expect not stock(7, 0).can_spare("w70")
}

test "the count agrees with dealing the sets out by hand" (size: TeamSize, w70: u8, bg4: u8) {
  var teams = 0
  for count in [w70, bg4] {
    var left = Int(count)
    while left >= size {
      left -= size
      teams += 1
    }
  }

  expect Stock { ..stock(w70, bg4), policy: Policy { team_size: size, minimum: 0 } }.teams()
    == teams
}
