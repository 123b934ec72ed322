import test_tabs { open_tab, wait }
import ./pixels { drawn_floor, rings, seals }
import ./playing {
  cave_tab, enter_cave, first_hoard, floor, lay_out, open_still_tab, speech, square,
}
import ./rules/caves { Cave }
import ./rules/grid { Grid, Spot }
import ./rules/notation { floor_of, text_of }
import ./rules/pinned { first_pictures }
import ./rules/slide { slide }

with test_tabs

test "each tilt slides the treasures from where they were put, and leveling puts them back" {
  tab = open_tab("/")
  lay_out(tab, "__o _g_ _uo")
  expect drawn_floor(tab) == "..o .g. .uo"
  tab.click("Tilt left")
  wait(1s)
  expect drawn_floor(tab, tilted: :left) == "o.. g.. uo."
  tab.click("Tilt to door")
  wait(1.5s)
  expect drawn_floor(tab, tilted: :door) == ".go .uo ..."
  tab.click("Tilt to door")
  wait(1s)
  expect drawn_floor(tab) == "..o .g. .uo"
  expect floor(tab) == "__o _g_ _uo"
}

test "a tilt seals each line, and a line loses its seal when it's changed" {
  tab = open_tab("/")
  lay_out(tab, "g_o g_o ___")
  tab.click("Tilt left")
  expect seals(tab, :left) == "___"
  wait(1s)
  expect speech(tab).contains("Rows 2 and 3 don’t match")
  expect (seals(tab, :left), seals(tab, :door)) == ("+xx", "___")
  tab.click("Tilt left")
  lay_out(tab, "___ ___ __u")
  expect seals(tab, :left) == "+x_"
  tab.click("Tilt to door")
  wait(1.5s)
  expect speech(tab).contains("Columns A and B don’t match")
  expect (seals(tab, :left), seals(tab, :door)) == ("+x_", "xx+")
}

test "while the floor is tilted, each place that it disagrees with is ringed" {
  tab = open_tab("/")
  lay_out(tab, "g_u _og _uo")
  tab.click("Tilt left")
  wait(1s)
  expect rings(tab, :left) == "_x_ ___ _x_"
  tab.click("Tilt left")
  wait(1s)
  expect rings(tab, :left) == "___ ___ ___"
}

test "rows that all match don't win until the columns do" {
  tab = open_tab("/")
  lay_out(tab, "go_ og_ u__")
  tab.click("Tilt left")
  wait(1s)
  expect speech(tab).starts_with("Every row slides just as I drew it.")
}

test "a press on a tilted floor only levels it" {
  tab = open_tab("/")
  tab.click("Tilt left")
  wait(300ms)
  tab.click(square("B2"))
  expect floor(tab) == "___ ___ ___" and tab.attribute("Tilt left", "aria-pressed") == "false"
  wait(1s)
  expect seals(tab, :left) == "___"
  tab.click(square("B2"))
  expect floor(tab) == "___ _o_ ___"
}

test "an undo levels the floor" {
  tab = open_tab("/")
  lay_out(tab, "_go ___ ___")
  tab.click("Tilt left")
  wait(1s)
  tab.click("Undo")
  wait(1s)
  expect drawn_floor(tab) == "..o ... ..."
}

test "with reduced motion, a tilt is over at once" {
  tab = open_still_tab()
  lay_out(tab, "_go o_g ___")
  tab.click("Tilt left")
  wait(100ms)
  expect speech(tab).contains("Row 3 doesn’t match")
}

test "the next hoard starts with no seals" {
  tab = open_tab("/")
  tab.click("Tilt left")
  wait(1s)
  expect seals(tab, :left) == "xxx"
  tab.click("Tilt left")
  lay_out(tab, first_hoard)
  tab.click("Next hoard")
  expect seals(tab, :left) == "___"
}

test "a tilt that's asked for again before the floor has moved judges the floor as it now lies" {
  tab = open_tab("/")
  lay_out(tab, "go_ og_ u__")
  tab.click("Tilt left")
  wait(1s)
  tab.click("Undo")
  tab.click("Tilt left")
  wait(1s)
  expect speech(tab).contains("Row 3 doesn’t match") and seals(tab, :left) == "++x"
}

test "a changed line's seal comes back with the line, and marking a gap doesn't break it" {
  tab = open_tab("/")
  lay_out(tab, "go_ ___ ___")
  tab.click("Tilt left")
  wait(1s)
  tab.click("Tilt left")
  lay_out(tab, "__. __u ___")
  expect seals(tab, :left) == "+_x"
  tab.click(square("C2"))
  expect seals(tab, :left) == "+xx"
}

test "columns that all match don't win until the rows do" {
  tab = open_tab("/")
  lay_out(tab, "ogo __g __u")
  tab.click("Tilt to door")
  wait(1s)
  expect speech(tab).starts_with("Every column slides just as I drew it.")
}

test "in every cave, a tilt's slide, seals and rings are drawn as the rules give them" {
  set_time_limit(120s)
  (cave, wall) = (each(Cave.all), each(Wall.all))
  last = cave.size - 1

  // The hoard with two squares wrong, so that each wall has both ticks and crosses.
  var laid = floor_of(first_pictures(cave).hoard)
  for spot in [Spot { row: 1, column: last }, Spot { row: last, column: 1 }] {
    laid.set(spot, if laid.at(spot) == :empty { :coin } else { :empty })
  }

  trial = Trial { sketches: cave.puzzle(1).sketches, floor: laid, wall }
  slid = Grid.filled_by(
    cave.size,
    spot => slide(laid.line(wall, wall.line_through(spot)))[wall.depth_of(spot)],
  )
  clashes = List.filled_by(cave.size, line => {
    List
      .filled_by(cave.size, depth => if trial.clashes(line).has(depth) { "x" } else { "_" })
      .join("")
  })

  verdicts = clashes.map(line => if line.contains("x") { "x" } else { "+" }).join("")
  expect verdicts.contains("x") and verdicts.contains("+")

  tab = open_still_tab()
  enter_cave(tab, cave.title)
  placed = text_of(laid).replace(".", "_")
  lay_out(tab, placed)
  button = if wall == :left { "Tilt left" } else { "Tilt to door" }
  tab.click(button)
  wait(100ms)
  expect drawn_floor(tab, tilted: wall) == text_of(slid)
  expect seals(tab, wall) == verdicts and rings(tab, wall) == clashes.join(" ")
  tab.click(button)
  wait(100ms)
  expect drawn_floor(tab) == text_of(laid) and seals(tab, wall) == verdicts
  expect floor(tab) == placed
}

test "a tilt in another cave replaces the seals toward that wall, and leaves the other wall's" {
  tab = open_tab("/")
  for target in ["Tilt left", "Tilt to door", cave_tab("Den"), "Tilt left", cave_tab("Nook")] {
    tab.click(target)
    wait(1.5s)
  }

  expect ["Tilt left", "Tilt to door"].all(
    button => tab.attribute(button, "aria-pressed") == "false"
  )
  expect (seals(tab, :left), seals(tab, :door)) == ("___", "xxx")
}
