// The card's Separate button, and its key.
import test_tabs { becomes_true, css, wait }
import /site/src/viewer/session { opening_world }
import /site/src/viewer/story { name_of }
import ./readings { no_pair_to_separate }
import ./tab { Viewport, lone_leader, loneliest, open_paused, open_wide, tap_ant }

with test_tabs

test "the S key parts a pair, and her leader gives up when the slider says" {
  set_time_limit(180s)
  (tab, world) = (open_paused(), opening_world())
  leader = lone_leader(world)
  pupil = name_of(world.colony.ants[leader].tie.partner() else panic("she's leading"))
  Viewport.of(tab).tap(world.bodies[leader].at)
  tab.set_frame_rate(10)
  tab.type(css("#patience"), "2")
  tab.click("Play")
  for _ in 0..6 {
    tab.press("s")
    wait(300ms)
  }

  expect tab.texts(css(".doing")) == ["Waiting for {pupil}."]
  tab.press("s")
  wait(500ms)
  expect tab.texts(css(".doing")) == ["Running back for a nestmate."]
}

test "a pupil who's thrown off tumbles, searches for her leader, and then is lost" {
  set_time_limit(180s)
  tab = open_wide()
  tab.click("Watch a lesson")
  tab.press("s")
  expect tab.texts(css(".ant-card h2, .doing")) == ["Norely", "Tumbling head over heels."]
  tab.set_frame_rate(10)
  tab.click("Play")
  wait(2s)
  expect tab.texts(css(".doing")) == ["Searching for Eline."]
  wait(4s)
  expect tab.texts(css(".doing, .landmarks")) == ["Lost.", "Remembers 0 landmarks."]
}

test "Separate waits for a thrown pupil to come back, and S says so meanwhile" {
  set_time_limit(180s)
  tab = open_paused()
  tap_ant(tab, "Rosovie")
  tab.click("Play")
  tab.click("Separate them")
  expect tab.is_disabled("Separate them") and not tab.is_visible(no_pair_to_separate)

  // The button had the focus when it was disabled, and that mustn't cost the page its keys.
  wait(1s)
  tab.press("s")
  expect tab.is_visible(no_pair_to_separate) and tab.is_disabled("Separate them")
  tab.press("p")
  expect tab.is_visible("Play") and tab.texts(css(".doing")) == ["Waiting for Selumis."]
  tab.press("p")
  expect becomes_true(3s, () => tab.texts(css(".doing")) == ["Leading Selumis."])
  expect tab.is_enabled("Separate them")
}

test "S says that there's no pair when nobody is followed, or an ant who's alone" {
  set_time_limit(180s)
  (tab, world) = (open_paused(), opening_world())
  if each(false, true) {
    runner = loneliest(world, id => world.bodies[id].task is :returning)
    Viewport.of(tab).tap(world.bodies[runner].at)
    expect tab.is_disabled("Separate them")
  }

  tab.press("s")
  expect tab.is_visible(no_pair_to_separate)
}
