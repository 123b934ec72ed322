import test_tabs { BrowserTab, open_tab, wait }
import ./pixels { color_at, drawn_floor }
import ./playing { first_hoard, lay_out }

with test_tabs

fn is_golden(tab: BrowserTab) -> Bool {
  corner = color_at(tab, 935.0, 995.0)
  corner.r > corner.b
}

test "a restored floor turns to gold and can still be tilted, and the next one is stone" {
  tab = open_tab("/")
  lay_out(tab, first_hoard)
  expect not is_golden(tab)
  wait(2s)
  expect is_golden(tab)
  tab.click("Tilt left")
  wait(1s)
  expect drawn_floor(tab, tilted: :left) == "go. og. u.."
  tab.click("Next hoard")
  wait(1s)
  expect not is_golden(tab) and drawn_floor(tab) == "... ... ..."
}
