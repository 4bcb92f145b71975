// A browser that has no GPU, or loses it.
import shading { vec2 }
import test_tabs { open_tab, wait }
import ./pets { pebble_in_line }
import ./visit {
  Visit, canvas, card_says, fourth_in_line, gift_count, is_dark, paused_phone, story, tap_at,
  totals,
}

with test_tabs

test "a browser with no GPU is told what it needs" {
  tab = open_tab("/")
  expect tab.is_visible("This beach needs a browser that has WebGPU.")
}

test "the beach comes back as it was after the GPU is lost" {
  set_time_limit(8m)
  var visit = Visit()
  visit.click(vec2(2600, 640), 50)
  visit.run(7)
  visit.tab.click("Pause")
  visit.tab.lose_gpu()
  wait(10s)
  visit.look_while_paused()
  expect is_dark(visit.opening_color(1))
}

test "taps on a beach that has lost its GPU aren't saved up" {
  set_time_limit(8m)
  tab = Visit().tab
  tab.lose_gpu()
  for _ in 0..5 { tab.click(canvas) }
  wait(8s)
  expect gift_count(tab) == "1"
}

test "a finger that came down while the GPU was away doesn't tap once it's back" {
  set_time_limit(8m)
  tab = paused_phone().tab
  tap_at(tab, 280, 520)
  tab.lose_gpu(missing_for: 1s)
  wait(1800ms)
  tab.finger_down(canvas, 320, 260)
  wait(400ms)
  tab.finger_up()
  wait(100ms)
  expect gift_count(tab) == "2"
  tap_at(tab, 320, 260)
  expect gift_count(tab) == "3"
}

test "Give and Let go do nothing while the GPU is away, and aren't saved up" {
  set_time_limit(8m)
  var visit = paused_phone()
  tab = visit.tab
  visit.adopt(fourth_in_line)
  tab.lose_gpu(missing_for: 3s)
  tab.tap("Give Medium")
  wait(1500ms)
  tab.tap("Let go")
  wait(5s)
  expect card_says(tab) == [pebble_in_line] and story(tab).is_empty()
  expect totals(tab) == ["1", "0", "0"]

  tab.tap("Give Medium")
  wait(100ms)
  expect story(tab) == ["35 to 40 mm, by your 40 mm shell"]
}
