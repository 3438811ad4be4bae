const p = Sound { voicing: 0, place: 0, manner: 0 }
const b = Sound { voicing: 1, place: 0, manner: 0 }
const t = Sound { voicing: 0, place: 1, manner: 0 }
const m = Sound { voicing: 1, place: 0, manner: 1 }

test "each feature has its own mark" {
  expect reply([p, p, p, b, t], [p, b, t, m, m]) == [0b111, 0b011, 0b101, 0b110, 0b000]
}

test "a sound is compared only with the one in its position" {
  expect reply([t, m], [m, t]) == [0, 0]
}

test "a reply is as long as the guess" {
  expect reply([p, t], [p]) == [0b111, 0]
  expect reply([p], [p, t]) == [0b111]
}
