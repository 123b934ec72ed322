// What the page tests share to read and write the save. Its key is written out again here, so that
// a change to the page's is noticed.
import test_tabs { BrowserTab, open_blank_tab }
import ./rules/caves { Cave }

const save_key = "sliding-hoard"

pub fn saved_text(tab: BrowserTab) -> Text? { tab.stored(:local, save_key) }

// Where the text of a save that couldn't be read is kept.
pub fn unread_text(tab: BrowserTab) -> Text? { tab.stored(:local, "{save_key}.unread") }

// A save that has only this attempt in the Nook. Unless it's given a cave to show, it names none.
pub fn nook_save(attempt: Str, shown: Cave? = none) -> Text {
  cave = if shown is some(named) { `"cave": "` + named.name + `", ` } else { "" }
  `{` + cave + `"attempts": [["nook", ` + attempt + `]]}`
}

// Replaces or removes the save, as another tab would. A tab that's frozen, or that saves at the
// same moment, doesn't hear of it.
pub fn save_elsewhere(tab: BrowserTab, save: Text?, is_heard: Bool = true) {
  tab.store(:local, save_key, save, is_heard: is_heard)
}

pub fn open_saved(save: Str) -> BrowserTab {
  tab = open_blank_tab()
  tab.store(:local, save_key, save)
  tab.visit("/")
  tab
}
