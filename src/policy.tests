test majority {
  1   => 1
  2   => 2
  3   => 2
  300 => 151
}

test "the commonest color usually needs more than a fifth of the frames, and at least 2" {
  expect [1, 2, 4, 5, 9, 10, 199, 200].map(
    frames => ChoiceRule.commonest.usual_min_agreeing(frames)
  ) == [1, 2, 2, 2, 2, 3, 40, 41]
}

test "the tolerance scales with the frames' depth" {
  policy = Policy { mode: :median, tolerance: 16, min_agreeing: 1, choose: :middle }
  expect [policy.tolerance_for(255), policy.tolerance_for(4095), policy.tolerance_for(65_535)]
    == [16, 256, 4112]
}

test "the map goes from black through gray to the flag" {
  policy = Policy { mode: :median, tolerance: 16, min_agreeing: 500, choose: :middle }
  expect policy.map_color(1000, 1000) == Color { red: 0, green: 0, blue: 0 }
  expect policy.map_color(999, 1000) == Color { red: 1, green: 1, blue: 1 }
  expect policy.map_color(500, 1000) == Color { red: 128, green: 128, blue: 128 }
  expect policy.map_color(499, 1000) == Color { red: 255, green: 0, blue: 0 }
}
