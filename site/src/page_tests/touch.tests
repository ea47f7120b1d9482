// Fingers on a phone.
import test_tabs { BrowserTab, TestColor, css, wait }
import ./readings { counts, timeline_label, tries }
import ./tab { open_phone, redraw, sand }

with test_tabs

// At 2:30, a finger lands on the crowd in the open nest, and slides 12 pixels.
fn slide_over_the_crowd() -> BrowserTab {
  tab = open_phone()
  tab.type("Timeline", "10")
  tab.finger_down(sand, 200.0, 76.0)
  tab.finger_move(sand, 212.0, 76.0)
  tab
}

// The view has closed in on Pimetette, and two fingers are on the sand, 80 pixels apart.
fn watch_with_two_fingers() -> BrowserTab {
  tab = open_phone()
  tab.click("Watch a lesson")
  wait(4s)
  tab.finger_down(sand, 220.0, 380.0)
  tab.finger_down(sand, 300.0, 380.0, finger: 2)
  tab
}

fn picture(tab: BrowserTab) -> List<TestColor> {
  redraw(tab)
  List.filled_by(30, k => tab.color_at(sand, F64(20 + k % 6 * 70), F64(230 + k / 6 * 50)))
}

test "a pinch whose first finger slides before the second lands only zooms" {
  set_time_limit(180s)
  tab = slide_over_the_crowd()
  wait(250ms)
  tab.finger_down(sand, 212.0, 140.0, finger: 2)
  tab.finger_move(sand, 212.0, 200.0, finger: 2)
  tab.finger_move(sand, 212.0, 40.0)
  wait(1s)
  for finger in [1, 2] { tab.finger_up(finger) }
  expect tries(tab) == ["Move 1, back at 2:30", "1: 3:30 so far, No"]
  expect tab.is_enabled("Zoom out")
  tab.press_in("Timeline", "end")
  expect timeline_label(tab) == "Move 1, now at 3:30"
}

test "the same slide begins a new try if the finger is lifted, or stays alone for 0.3 s" {
  set_time_limit(180s)
  tab = slide_over_the_crowd()
  if each(true, false) { tab.finger_up() } else { wait(330ms) }
  expect tries(tab)
    == ["Move 1 try 2, now at 2:30", "1 try 2: 2:30 so far, Yes", "1: left at 3:30, No"]
}

test "a brush that a second finger has turned into a pinch brushes no more, even once it's alone" {
  set_time_limit(180s)
  tab = open_phone()
  tab.finger_down(sand, 200.0, 76.0)
  tab.finger_move(sand, 212.0, 76.0)
  wait(500ms)
  is_pinched = each(true, false)
  if is_pinched {
    tab.finger_down(sand, 212.0, 141.0, finger: 2)
    tab.finger_move(sand, 212.0, 161.0, finger: 2)
    tab.finger_up(2)
  }

  for k in 0..8 {
    tab.finger_move(sand, if k % 2 == 0 { 100.0 } else { 290.0 }, F64(150 + k * 30))
  }

  tab.finger_up()
  expect tab.is_enabled("Zoom out") == is_pinched
  expect if is_pinched { counts(tab).in_carries == 62 } else { counts(tab).in_carries < 62 }
}

test "a pinch that has a finger on the card brushes nothing, whichever finger lands first" {
  set_time_limit(180s)
  tab = open_phone()
  tab.type("Timeline", "10")
  tab.click("Watch a lesson")
  wait(3s)
  for is_card_first in [true, false] {
    if is_card_first { tab.finger_down(css(".ant-card"), 200.0, 50.0, finger: 2) }
    tab.finger_down(sand, 180.0, 256.0)
    tab.finger_move(sand, 205.0, 256.0)
    if not is_card_first { tab.finger_down(css(".ant-card"), 200.0, 50.0, finger: 2) }
    wait(1s)
    tab.finger_move(sand, 180.0, 256.0)
    for finger in [2, 1] { tab.finger_up(finger) }
    expect tries(tab) == ["Move 1, back at 2:30", "1: 3:30 so far, No"]
  }

  // A finger that has been lifted is no part of the next touch.
  tab.tap(css(".ant-card h2"))
  tab.finger_down(sand, 180.0, 256.0)
  tab.finger_move(sand, 205.0, 256.0)
  tab.finger_up()
  expect timeline_label(tab) == "Move 1 try 2, now at 2:30"
}

test "two fingers pan away from an ant who's followed, and her card stays open" {
  set_time_limit(180s)
  tab = watch_with_two_fingers()
  before = picture(tab)
  for slid in 20..=160 by 20 {
    tab.finger_move(sand, F64(220 - slid), 380.0)
    tab.finger_move(sand, F64(300 - slid), 380.0, finger: 2)
  }

  for finger in [1, 2] { tab.finger_up(finger) }
  left = picture(tab)
  wait(3s)
  expect left != before and picture(tab) == left
  expect tab.texts(css(".ant-card h2")) == ["Pimetette"]
}
