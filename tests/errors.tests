import layered { FlattenError, LabelError, LevelsError, ScoreError }

test "each error in declaring levels prints its level" {
  expect "{LevelsError.repeated_name("rules")}" == `two levels are named "rules"`
  expect "{LevelsError.empty_bounds("rules")}" == `the level "rules" has a min that's above its max`
}

test "each error in using a score prints what was refused" {
  expect "{ScoreError.unknown_level("rule")}" == `there's no level named "rule"`
  expect "{ScoreError.negative_amount(-3)}" == "a penalty can't be negative, but this one is -3"
  expect "{ScoreError.overflow("Ann")}"
    == `equal penalties from "Ann" add up to more than an Int holds`
  expect "{ScoreError.different_levels}" == "the scores were made with different levels"
}

test "each error in flattening prints what was refused" {
  expect "{FlattenError.not_bounded("hours")}"
    == `the level "hours" isn't a bounded sum, so it can't be flattened`
  expect "{FlattenError.overflow("hours")}"
    == `flattening from the level "hours" down could pass the limit`
  expect "{FlattenError.out_of_bounds("hours")}"
    == `the total on the level "hours" is outside its bounds`
  expect "{FlattenError.different_levels}"
    == "the score and the flattener were made with different levels"
}

test "each error in using labels prints what was refused" {
  expect "{LabelError.slash_in_label("load/Ann")}"
    == `a label can't contain a slash, but "load/Ann" does`
  expect "{LabelError.stray_source("load/Ann")}"
    == `the source "load/Ann" has none of the labels being replaced`
  expect "{LabelError.bad_position(0)}" == "labels are counted from 1, so there's no position 0"
  expect "{LabelError.different_levels}" == "the scores were made with different levels"
}
