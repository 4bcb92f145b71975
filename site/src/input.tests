// The keys on the beach, and which inputs count as a tap.
import test_tabs { css, wait }
import ./visit { Visit, canvas, captions, gift_count, is_blue }

with test_tabs

test "the keys find out what the mouse does, about the crabs that they pass" {
  set_time_limit(8m)
  tab = Visit().tab
  tab.click("Pause")
  var crabs = 0
  for _ in 0..12 {
    tab.hover("Pause")
    tab.press_in(canvas, "down")
    wait(100ms)
    by_keys = captions(tab)
    tab.hover(canvas)
    wait(100ms)
    expect by_keys == captions(tab)
    crabs += by_keys.size
  }

  expect crabs > 0
}

test "the keys have a sight, which goes on to the beach's edge, and Enter drops a shell there" {
  set_time_limit(8m)
  var visit = Visit()
  for _ in 0..25 { visit.tab.press_in(canvas, "left") }
  for key in ["right", "shift+right", "down"] { visit.tab.press(key) }
  box = visit.tab.bounding_box(css(".sight"))
  (x, y) = (box.x + box.width / 2, box.y + box.height / 2)
  expect (x - 105.6).abs() < 0.1

  visit.tab.press("enter")
  visit.run(5)
  visit.look()
  expect is_blue(visit.tab.color_at(canvas, x, y - 41))
  visit.tab.press("tab")
  expect visit.tab.count(css(".sight")) == 0
}

test "holding Enter drops one shell" {
  set_time_limit(8m)
  tab = Visit().tab
  tab.focus(canvas)
  tab.key_down("enter")
  for _ in 0..20 { tab.key_repeat("enter") }
  wait(100ms)
  expect gift_count(tab) == "2"
}

type Input = click | finger | enter | held_enter | right_click | drag | arrow

test "a tap on a live beach drops one shell, and nothing else drops any" {
  set_time_limit(8m)
  (tab, is_live) = (Visit().tab, each(true, false))
  tab.click("Pause")
  var gifts = 1
  for input in Input.all {
    if not is_live { tab.lose_gpu(missing_for: 1s) }
    match input {
      :click => tab.click(canvas)
      :finger => tab.tap(canvas)
      :enter => tab.press_in(canvas, "enter")
      :held_enter => {
        tab.key_down("enter")
        tab.key_repeat("enter")
        tab.key_up("enter")
      }
      :right_click => tab.right_click(canvas)
      :drag => tab.drag(canvas, css(".ledger dl"))
      :arrow => tab.press_in(canvas, "left")
    }

    wait(if is_live { 100ms } else { 3s })
    if is_live and input is :click | :finger | :enter | :held_enter { gifts += 1 }
    expect (input, gift_count(tab)) == (input, "{gifts}")
  }
}
