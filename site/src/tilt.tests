import test_tabs { BrowserTab, open_blank_tab, open_tab, wait }
import ./playing { color_at, drawn_floor, first_hoard, floor, lay_out, speech, square }

with test_tabs

// Reads the Nook's seals off the canvas, as `+` for a tick, `x` for a cross and `_` for none.
fn seals(tab: BrowserTab, wall: Wall) -> Text {
  [87.0, 260.0, 433.0]
    .map(along => {
      color = if wall == :left {
        color_at(tab, 374.0, 494.0 + along)
      } else {
        color_at(tab, 420.0 + along, 416.0)
      }

      if color.r > 190 and color.g < 80 {
        "x"
      } else if color.g > 140 and color.r < 60 {
        "+"
      } else {
        "_"
      }
    })
    .join("")
}

test "each tilt slides the treasures from where they were put, and leveling puts them back" {
  tab = open_tab("/")
  lay_out(tab, "__o _g_ _uo")
  expect drawn_floor(tab) == "..o .g. .uo"
  tab.click("Tilt left")
  wait(1s)
  expect drawn_floor(tab) == "o.. g.. uo."
  tab.click("Tilt to door")
  wait(1.5s)
  expect drawn_floor(tab) == ".go .uo ..."
  tab.click("Tilt to door")
  wait(1s)
  expect drawn_floor(tab) == "..o .g. .uo"
  expect floor(tab) == "__o _g_ _uo"
}

test "a tilt seals each line, and a line loses its seal when it's changed" {
  tab = open_tab("/")
  lay_out(tab, "g_o g_o ___")
  tab.click("Tilt left")
  expect seals(tab, :left) == "___"
  wait(1s)
  expect speech(tab).contains("Rows 2 and 3 don’t match")
  expect (seals(tab, :left), seals(tab, :door)) == ("+xx", "___")
  tab.click("Tilt left")
  lay_out(tab, "___ ___ __u")
  expect seals(tab, :left) == "+x_"
  tab.click("Tilt to door")
  wait(1.5s)
  expect speech(tab).contains("Columns A and B don’t match")
  expect (seals(tab, :left), seals(tab, :door)) == ("+x_", "xx+")
}

// The places in the Nook's left sketch that are ringed in red.
fn rings(tab: BrowserTab) -> Text {
  [580.7, 754.0, 927.3]
    .map(y => {
      [100.7, 206.0, 311.3]
        .map(x => if color_at(tab, x, y - 50.6).a > 100 { "x" } else { "_" })
        .join("")
    })
    .join(" ")
}

test "while the floor is tilted, each place that it disagrees with is ringed" {
  tab = open_tab("/")
  lay_out(tab, "g_u _og _uo")
  tab.click("Tilt left")
  wait(1s)
  expect rings(tab) == "_x_ ___ _x_"
  tab.click("Tilt left")
  wait(1s)
  expect rings(tab) == "___ ___ ___"
}

test "rows that all match don't win until the columns do" {
  tab = open_tab("/")
  lay_out(tab, "go_ og_ u__")
  tab.click("Tilt left")
  wait(1s)
  expect speech(tab).starts_with("Every row slides just as I drew it.")
}

test "a press on a tilted floor only levels it" {
  tab = open_tab("/")
  tab.click("Tilt left")
  wait(300ms)
  tab.click(square("B2"))
  expect floor(tab) == "___ ___ ___" and tab.attribute("Tilt left", "aria-pressed") == "false"
  wait(1s)
  expect seals(tab, :left) == "___"
  tab.click(square("B2"))
  expect floor(tab) == "___ _o_ ___"
}

test "an undo levels the floor" {
  tab = open_tab("/")
  lay_out(tab, "_go ___ ___")
  tab.click("Tilt left")
  wait(1s)
  tab.click("Undo")
  wait(1s)
  expect drawn_floor(tab) == "..o ... ..."
}

test "with reduced motion, a tilt is over at once" {
  tab = open_blank_tab()
  tab.set_reduced_motion(true)
  tab.visit("/")
  lay_out(tab, "_go o_g ___")
  tab.click("Tilt left")
  wait(100ms)
  expect speech(tab).contains("Row 3 doesn’t match")
}

test "the next hoard starts with no seals" {
  tab = open_tab("/")
  tab.click("Tilt left")
  wait(1s)
  expect seals(tab, :left) == "xxx"
  tab.click("Tilt left")
  lay_out(tab, first_hoard)
  tab.click("Next hoard")
  expect seals(tab, :left) == "___"
}

test "a tilt that's asked for again before the floor has moved judges the floor as it now lies" {
  tab = open_tab("/")
  lay_out(tab, "go_ og_ u__")
  tab.click("Tilt left")
  wait(1s)
  tab.click("Undo")
  tab.click("Tilt left")
  wait(1s)
  expect speech(tab).contains("Row 3 doesn’t match") and seals(tab, :left) == "++x"
}

test "a changed line's seal comes back with the line, and marking a gap doesn't break it" {
  tab = open_tab("/")
  lay_out(tab, "go_ ___ ___")
  tab.click("Tilt left")
  wait(1s)
  tab.click("Tilt left")
  lay_out(tab, "__. __u ___")
  expect seals(tab, :left) == "+_x"
  tab.click(square("C2"))
  expect seals(tab, :left) == "+xx"
}

test "columns that all match don't win until the rows do" {
  tab = open_tab("/")
  lay_out(tab, "ogo __g __u")
  tab.click("Tilt to door")
  wait(1s)
  expect speech(tab).starts_with("Every column slides just as I drew it.")
}
