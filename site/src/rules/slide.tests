import ./notation { floor_of, line_of }

expect slide(line_of(".g.ou.")) == line_of("gou...")
expect slide(line_of("...")) == line_of("...")
expect slide(line_of("ugo")) == line_of("ugo")

test "rows are read from the left wall, and columns from the door" {
  floor = floor_of(".og u.. g.o")
  expect floor.line(:left, 0) == line_of(".og")
  expect floor.line(:door, 0) == line_of(".ug")
  expect slide(floor.line(:door, 2)) == line_of("go.")
}

test "sliding ends as it would if each treasure crept along a square at a time" (
  line: List<Thing>,
) {
  var crept = copy line
  for _ in line {
    for depth in 1..crept.size {
      if crept[depth - 1] == :empty { crept.swap(depth - 1, depth) }
    }
  }

  expect slide(line) == crept
}

test "two alike treasures come to rest one behind the other" {
  line = line_of(".o.o.g")
  expect [1, 3, 5].map(depth => gaps_before(line, depth)) == [1, 2, 3]
}
