// Where the card and the messages lie, in windows of all shapes.
import test_tabs { BrowserTab, css, wait }
import /site/src/viewer/session { opening_world }
import ./readings { no_roof_to_blow }
import ./tab { Viewport, lone_leader, open_paused }

with test_tabs

fn is_card_on_stage(tab: BrowserTab) -> Bool {
  (card, stage) = (tab.bounding_box(css(".ant-card")), tab.bounding_box(css(".stage")))
  card.y + card.height <= stage.y + stage.height and card.x + card.width <= stage.x + stage.width
}

// Each message that shows is whole, in the window, and over nothing that the viewer needs.
fn check_messages(tab: BrowserTab, width: Int, height: Int) {
  needed =
    tab.bounding_boxes(css("button:not(.toast *), .controls label, .census div, .hint, .ant-card"))
  for message in tab.bounding_boxes(css(".toast")) {
    expect needed.filter(box => box.overlaps(message)) == []
    expect message.x >= 0.0 and message.x + message.width <= F64(width)
    expect message.y >= 0.0 and message.y + message.height <= F64(height)
  }

  expect not tab.overflows_horizontally(css(".toast"))
}

test "a guide's card isn't cut off on a phone that's on its side" {
  set_time_limit(180s)
  (tab, world) = (open_paused(), opening_world())
  Viewport.of(tab).tap(world.bodies[lone_leader(world)].at)
  tab.resize(740, 360)
  expect is_card_on_stage(tab)
}

test "in a window of any shape, a guide's card stays on the stage, and scrolls to its button" {
  set_time_limit(180s)
  (tab, world) = (open_paused(), opening_world())
  Viewport.of(tab).tap(world.bodies[lone_leader(world)].at)
  for width in [320, 568, 700, 701, 844, 1280] {
    for height in [320, 390, 568, 800] {
      tab.resize(width, height)
      expect is_card_on_stage(tab)
      tab.scroll_by(css(".ant-card"), 0.0, 1000.0)
      (card, button) = (tab.bounding_box(css(".ant-card")), tab.bounding_box("Separate them"))
      expect button.y + button.height <= card.y + card.height
    }
  }
}

test "three of Gust's messages cover no control, on a wide screen or a phone" {
  set_time_limit(180s)
  (width, height) = each((1100, 700), (390, 760), (740, 360))
  tab = open_paused(width, height)
  tab.click("Watch a lesson")

  // The first may find a roof to blow off.
  tab.click("Gust")
  for _ in 0..3 {
    tab.click("Gust")
    wait(300ms)
    expect tab.is_visible(no_roof_to_blow)
    check_messages(tab, width, height)
  }
}

test "in a window of any shape, any number of messages leave the controls and a tall card clear" {
  set_time_limit(240s)
  (tab, world) = (open_paused(), opening_world())
  tab.set_frame_rate(10)
  seen = Viewport.of(tab)
  seen.tap(world.bodies[lone_leader(world)].at)
  tab.press("s")
  for width in [320, 390, 568, 700, 701, 844, 1280] {
    for height in [320, 390, 568, 800] {
      tab.resize(width, height)
      for key in ["s", "g", "s", "g", "g"] { tab.press(key) }
      wait(300ms)
      expect tab.is_visible(no_roof_to_blow)
      check_messages(tab, width, height)
    }
  }
}

test "a message doesn't cover the notebook" {
  set_time_limit(180s)
  (width, height) = each((1100, 700), (390, 760), (740, 360))
  tab = open_paused(width, height)
  tab.focus("Notebook")
  for key in ["g", "g", "g"] { tab.press(key) }
  expect tab.is_visible(no_roof_to_blow)
  tab.press("enter")
  expect tab.is_visible("Close") and not tab.is_visible(css(".toast"))
}
