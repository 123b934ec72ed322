import ./notation { floor_of, line_of, clues_of }

test "each sketch starts from the hoard as it first lay" {
  sketches = Sketches.of(floor_of("..g .ou u.o"))
  expect [0, 1, 2].map(row => sketches.line(:left, row)) == ["g..", "ou.", "uo."].map(clues_of)

  // Had the hoard slid left first, these would be "gou", "uo." and "...".
  expect [0, 1, 2].map(column => sketches.line(:door, column))
    == ["u..", "o..", "guo"].map(clues_of)
}

test "a line fits wherever its gaps are, but not with other treasures or in another order" {
  expect slides_into(line_of(".o.g"), clues_of("og.."))
  expect not slides_into(line_of(".g.o"), clues_of("og.."))
  expect not slides_into(line_of(".o.."), clues_of("og.."))
  expect not slides_into(line_of("uo.g"), clues_of("og.."))
  expect not slides_into(line_of("og."), clues_of("og.."))
}

test "a smudge stands for any treasure, but not for nothing" {
  expect slides_into(line_of("o.u"), clues_of("o?."))
  expect not slides_into(line_of("o.."), clues_of("o?."))
}

test "a burn stands for any treasure, or for nothing" {
  expect slides_into(line_of("o.u"), clues_of("o##"))
  expect slides_into(line_of("..o"), clues_of("o##"))
  expect not slides_into(line_of("..g"), clues_of("o##"))
}

test "a floor has to fit both sketches" {
  sketches = Sketches.of(floor_of("..g .ou u.o"))
  packed_left = floor_of("g.. ou. uo.")
  expect sketches.fit_toward(:left, packed_left) and not sketches.fit(packed_left)
  packed_to_door = floor_of("uog ..u ..o")
  expect sketches.fit_toward(:door, packed_to_door) and not sketches.fit(packed_to_door)
}
