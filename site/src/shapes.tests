test "a cut notches both sides of the wall at its own ring" {
  // At the lip, the wall starts 208 - 46 from the axis, and two cuts take 5.2 from it.
  outline = section([0, 0, 0, 0, 0, 0, 0, 2])
  expect outline.contains("L 167.2 162.0") and outline.contains("L -167.2 162.0")
  expect outline.contains("L 78.0 -150.0")
}

test "a true tone's halo is round, and sharp and flat tones crumple it alike" {
  // With five waves, the third point is near a crest.
  expect halo(100.0, 5, 0).split_text(" L ").list()[2] == "96.9 24.9"
  expect halo(100.0, 5, 100).split_text(" L ").list()[2] == "104.7 26.9"
  expect halo(100.0, 5, -100) == halo(100.0, 5, 100)
}
