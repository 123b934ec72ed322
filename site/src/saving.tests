// What's kept when the browser's storage fills up, and then has room again.
import test_tabs { BrowserTab, css, open_tab }
import ./playing { enter_cave, first_hoard, floor, lay_out, square }

with test_tabs

const save_key = "sliding-hoard"
const full_notice = "Your changes couldn't be saved on this device."
const den_with_cup = "_u__ ____ ____ ____"

// Puts a gem on the Nook's B1 while storage is full, and then makes room.
fn miss_a_save(tab: BrowserTab) {
  tab.set_storage_full(true)
  lay_out(tab, "_g_ ___ ___")
  expect floor(tab).starts_with("_g_") and tab.is_visible(full_notice)
  tab.click("Dismiss")
  tab.set_storage_full(false)
}

test "a tab whose save failed catches up with another tab, and saves from there" {
  first = open_tab("/")
  miss_a_save(first)
  second = open_tab("/")
  enter_cave(second, "Den")
  lay_out(second, den_with_cup)
  second.close()
  enter_cave(first, "Nook")

  // The gem that couldn't be saved may have gone.
  lay_out(first, if floor(first) == "___ ___ ___" { first_hoard } else { "__o o_g __u" })
  first.click("Next hoard")
  lay_out(first, "u__ ___ ___")
  first.reload()
  expect first.texts(css(".tally span")) == ["Nook hoard no. 2", "1 hoard restored"]
  expect floor(first) == "u__ ___ ___"
  enter_cave(first, "Den")
  expect floor(first) == den_with_cup
}

test "if no other tab has saved, a move that couldn't be saved goes in with the next" {
  tab = open_tab("/")
  miss_a_save(tab)
  tab.click(square("C2"))
  tab.reload()
  expect floor(tab) == "_g_ __g ___"
}
