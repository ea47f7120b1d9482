// Helpers that read what the page says.
import test_tabs { BrowserTab, css }
import /site/src/sim/census { Census }
import /site/src/sim/places { clover, old_oak, thyme }
import ./tab { Viewport }

pub const no_roof_to_blow = "There's no crowded nest with a roof to blow off."
pub const no_pair_to_separate = "There's no pair together to separate."
pub const no_pair_to_switch = "There's no pair to switch."

pub fn headline(tab: BrowserTab) -> Text { tab.texts(css(".masthead p"))[0] }

pub fn hint(tab: BrowserTab) -> Text { tab.texts(css(".hint"))[0] }

pub fn timeline_label(tab: BrowserTab) -> Text { tab.texts(css(".timeline span"))[0] }

pub fn counts(tab: BrowserTab) -> Census {
  numbers = tab.texts(css(".census dd"))
    .map(count => count.replace(",", "").to_int() else panic("it's a number"))
  [waiting, running, in_lessons, in_carries, sheltered] = numbers else panic("there are five")
  Census { waiting, running, in_lessons, in_carries, sheltered }
}

pub data NotebookRow {
  name: Text,
  time: Text,
  taught: Text,
  carried: Text,
  quorum: Text,
  patience: Text,
  meddled: Text,
}

// This opens the notebook, and closes it again.
pub fn notebook_rows(tab: BrowserTab) -> List<NotebookRow> {
  tab.click("Notebook")
  cells = tab.texts(css(".notebook td"))
  tab.click("Close")
  cells.chunks(8).map(row => {
    [name, time, taught, carried, quorum, patience, meddled, _] = row else panic("it has eight")
    NotebookRow { name, time, taught, carried, quorum, patience, meddled }
  })
}

// The timeline's label, and then each row's name, its time and whether the viewer meddled.
pub fn tries(tab: BrowserTab) -> List<Text> {
  [timeline_label(tab)] + notebook_rows(tab).map(row => "{row.name}: {row.time}, {row.meddled}")
}

// The hint over a nest tells whether it has a roof.
pub fn roofs_seen(seen: Viewport) -> List<Bool> {
  [old_oak, thyme, clover].map(nest => {
    seen.point_at(nest)
    hint(seen.tab) == "Tap to lift this roof."
  })
}
