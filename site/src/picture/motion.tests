import ../rules/helpers { at, cook, places }

fn motion_at(seconds: F64) -> Motion {
  Motion { start: cook(["A5 RRRRRRRR"], "A5 I5"), fork: at("F5"), mouthful: none, seconds }
}

test "the playback starts at the old plate, and stops after three pulls" {
  (seconds, expected) = each((0.0, "A5 I5"), (0.8, "B5 H5"), (wound_at, "D5 F5"), (9.0, "D5 F5"))
  motion = motion_at(seconds)
  expect places(motion.layout(motion.start).before) == expected
}

test "the fork leaves its rest, and stands in its square while it winds" {
  expect motion_at(0.0).pose() == resting
  expect motion_at(0.8).pose().tines == center_of(at("F5"))
}
