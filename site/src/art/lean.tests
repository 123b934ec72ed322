test "the floor comes back to level before it tilts toward the other wall" {
  var lean = Lean { wall: :left, progress: 1.0 }
  while not lean.has_reached(:door) {
    next = lean.advanced(:door, 0.016)
    if next.wall != lean.wall { expect lean.travel(7) == 0.0 and lean.steepness() == 0.0 }
    lean = next
  }

  expect lean.travel(7) >= 6.0
}
