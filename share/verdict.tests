test "a roll that comes back is told apart by which limit it misses" {
  (band, limits) = (Band { darkest: -1, lightest: 1 }, Limits { distance: 4, spread: 2 })
  (shade, expected) = each(
    (-5, Verdict.too_dark),
    (-4, Verdict.darker_than_rest),
    (-1, Verdict.stays),
    (1, Verdict.stays),
    (4, Verdict.lighter_than_rest),
    (5, Verdict.too_light),
  )
  expect of(Roll { label: "A", meters: 50, shade }, band, limits) == expected
  expect of(Roll { label: "A", meters: 50 }, band, limits) is none
}
