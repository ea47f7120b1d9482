// The card's Carry instead and Teach instead button, and its key. viewer/switched_journeys.tests
// follows the same ants to their journeys' ends.
import test_tabs { BrowserTab, becomes_true, css, wait }
import /site/src/viewer/session { opening_world }
import ./readings { counts, headline, no_pair_to_switch, notebook_rows }
import ./tab { Viewport, loneliest, open_paused, open_wide, tap_ant }

with test_tabs

// Her name, what she's doing, and the second button.
fn card(tab: BrowserTab) -> List<Text> {
  tab.texts(css(".ant-card h2, .doing, .ant-card footer button + button"))
}

// The ants in lessons, and those in carries.
fn paired(tab: BrowserTab) -> (Int, Int) {
  shown = counts(tab)
  (shown.in_lessons, shown.in_carries)
}

test "Carry instead has a pupil picked up at once, and she's soon resting, with no bud" {
  set_time_limit(180s)
  tab = open_paused()
  tab.click("Watch a lesson")
  expect card(tab) == ["Norely", "Following Eline.", "Carry instead"]
  expect paired(tab) == (214, 72)

  tab.click("Carry instead")
  expect card(tab) == ["Norely", "Being carried by Eline, and learning nothing.", "Teach instead"]
  expect paired(tab) == (212, 74) and notebook_rows(tab).map(row => row.meddled) == ["Yes"]

  tab.set_frame_rate(10)
  tab.click("Play")
  expect becomes_true(8s, () => card(tab) == ["Norely", "Resting under a roof.", "Carry instead"])
  expect tab.is_disabled("Carry instead") and not tab.is_visible(css(".kin"))
}

test "C switches a leader's pair once for each press, and the notebook lists it" {
  set_time_limit(180s)
  tab = open_paused()
  tap_ant(tab, "Eline")
  for _ in 0..2 {
    expect card(tab) == ["Eline", "Leading Norely.", "Carry instead"]
    expect paired(tab) == (214, 72)
    tab.key_down("c")
    tab.key_repeat("c")
    tab.key_up("c")
    expect card(tab) == ["Eline", "Carrying Norely.", "Teach instead"]
    expect paired(tab) == (212, 74)
    tab.press("c")
  }

  expect not tab.is_visible(no_pair_to_switch)
    and notebook_rows(tab).map(row => row.meddled) == ["Yes"]
  tab.click("Notebook")
  expect tab.is_visible("Switch that pair between teaching and carrying")
}

test "Teach instead has a passenger set down at once, and she joins her teacher's family" {
  set_time_limit(180s)
  tab = open_paused()
  tap_ant(tab, "Hesania")
  tab.click("Teach instead")
  expect card(tab) == ["Hesania", "Following Roselis.", "Carry instead"]
  expect paired(tab) == (216, 70)

  tab.set_frame_rate(10)
  tab.click("4×")
  expect becomes_true(12.5s, () => card(tab)[1] == "Running back for a nestmate.")
  expect tab.texts(css(".kin b")) == ["Saffron family"]
  expect tab.has_text(css(".kin"), "Learned from Roselis,")
}

test "C says that there's no pair when nobody is followed, or an ant who's alone" {
  set_time_limit(180s)
  (tab, world) = (open_paused(), opening_world())
  tab.press("c")
  expect tab.is_visible(no_pair_to_switch)
  wait(6s)
  expect not tab.is_visible(no_pair_to_switch)

  runner = loneliest(world, id => world.bodies[id].task is :returning)
  Viewport.of(tab).tap(world.bodies[runner].at)
  expect card(tab)[1] == "Running back for a nestmate." and tab.is_disabled("Carry instead")
  tab.press("c")
  expect tab.is_visible(no_pair_to_switch)
    and paired(tab) == (214, 72)
    and notebook_rows(tab).map(row => row.meddled) == ["No"]
}

test "a pupil who has been thrown off can't be picked up until she's back" {
  set_time_limit(180s)
  tab = open_paused()
  tap_ant(tab, "Rosovie")
  tab.click("Separate them")
  tab.press("c")
  expect tab.is_disabled("Carry instead") and tab.is_visible(no_pair_to_switch)
  expect paired(tab) == (214, 72)

  tab.click("Play")
  expect becomes_true(4s, () => tab.is_enabled("Carry instead"))
  tab.press("c")
  expect card(tab) == ["Rosovie", "Carrying Selumis.", "Teach instead"]
}

test "on a phone, both of the card's buttons are in sight, and no message covers them" {
  set_time_limit(180s)
  tab = open_paused()
  tab.press("c")
  tap_ant(tab, "Eline")
  for (width, height) in [(390, 760), (740, 360)] {
    tab.resize(width, height)
    wait(300ms)
    (whole, message) = (tab.bounding_box(css(".ant-card")), tab.bounding_box(css(".toast")))
    for label in ["Separate them", "Carry instead"] {
      button = tab.bounding_box(label)
      expect button.y + button.height <= whole.y + whole.height
      expect button.x + button.width <= whole.x + whole.width and not button.overlaps(message)
    }

    tab.click("Carry instead")
    tab.click("Teach instead")
  }
}

test "the headline says that guides have met enough helpers only if one has chosen to carry" {
  set_time_limit(180s)
  tab = open_wide()
  (stop, in_lessons, in_carries, line) = each(
    (2, 22, 2, "The guides are teaching. It's slow, but every pupil becomes a guide."),
    (11, 150, 6, "Guides who have met enough helpers have begun to carry."),
  )
  tab.type("Timeline", "{stop}")
  tab.click("Watch a lesson")
  tab.click("Carry instead")
  expect paired(tab) == (in_lessons, in_carries) and headline(tab) == line
}
