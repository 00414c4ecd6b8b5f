fn ruling_for(own: Angle, other: Angle) -> (Situation, KeepsClear) {
  ruling = classify(own, other)
  (ruling.situation, ruling.keeps_clear)
}

// Each sector is tried on both sides of its edge.
test ruling_for {
  0, 0       => (:head_on, :both)
  60, 3540   => (:head_on, :both)
  61, 3540   => (:crossing, :own)
  3539, 60   => (:crossing, :other)
  450, 3150  => (:crossing, :own)
  3500, 1125 => (:crossing, :other)
  3500, 1126 => (:overtaking, :own)
  0, 1800    => (:overtaking, :own)
  2474, 100  => (:overtaking, :other)
  2475, 100  => (:crossing, :other)
}

test "with one vessel dead ahead, the side that she sees the other on decides" {
  expect ruling_for(0, 900) == (:crossing, :other)
  expect ruling_for(0, 2700) == (:crossing, :own)
}

test "both keep clear where the rules don't single one out" {
  expect ruling_for(300, 300) == (:crossing, :both)
  expect ruling_for(3300, 3000) == (:crossing, :both)
  expect ruling_for(1800, 1800) == (:crossing, :both)
}
