// Helpers that read what the page says.
import test_tabs { BrowserTab, css }
import /site/src/sim/places { clover, old_oak, thyme }
import ./tab { Viewport }

pub const no_roof_to_blow = "There's no crowded nest with a roof to blow off."

pub fn count_of(tab: BrowserTab, kind: Str) -> Int {
  tab.texts(css(".census .{kind} dd"))[0].replace(",", "").to_int() else panic("it's a number")
}

pub fn headline(tab: BrowserTab) -> Text { tab.texts(css(".masthead p"))[0] }

// The hint over a nest tells whether it has a roof.
pub fn roofs_seen(seen: Viewport) -> List<Bool> {
  [old_oak, thyme, clover].map(nest => {
    seen.point_at(nest)
    seen.tab.has_text(css(".hint"), "Tap to lift this roof.")
  })
}
