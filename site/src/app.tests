// The example in README.md, step by step. The other tests that open the page are in page_tests/.
import test_tabs { becomes_true, css, wait }
import ./page_tests/readings { counts, timeline_label }
import ./page_tests/tab { open_wide, play_for }

with test_tabs

test "a newcomer watches one lesson, switches it, and goes back to see it finished" {
  set_time_limit(240s)
  tab = open_wide()
  tab.set_frame_rate(10)
  play_for(tab, 5s)
  tab.type("Timeline", "14")
  expect timeline_label(tab) == "Move 1, back at 3:30"
  expect (counts(tab).in_lessons, counts(tab).in_carries) == (214, 72)

  tab.click("Watch a lesson")
  expect tab.texts(css(".ant-card h2, .doing")) == ["Norely", "Following Eline."]

  tab.click("Carry instead")
  expect tab.texts(css(".doing")) == ["Being carried by Eline, and learning nothing."]
  expect (counts(tab).in_lessons, counts(tab).in_carries) == (212, 74)
  expect timeline_label(tab) == "Move 1 try 2, now at 3:30"

  play_for(tab, 8s)
  expect tab.texts(css(".doing, .landmarks")) == ["Resting under a roof.", "Remembers 0 landmarks."]

  tab.type("Timeline", "14")
  tab.click("Play")
  wait(18s)
  expect tab.texts(css(".doing")) != ["Running back for a nestmate."]
  expect becomes_true(4s, () => tab.texts(css(".doing")) == ["Running back for a nestmate."])
}
