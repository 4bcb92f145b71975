// What moves the view, and when it follows a crab.
import shading { vec2 }
import test_tabs { BrowserTab, css, wait }
import ./visit {
  Visit, canvas, card_says, gift_count, is_dark, is_gray, out_of_view, paused_phone, picked_gifts,
  snug_crab, tap_at,
}
import ./world/shore

with test_tabs

test "a drag moves the view and drops nothing, and picking a gift brings it to the middle" {
  set_time_limit(8m)
  var visit = Visit()
  before = visit.view().top_left
  visit.drag_from(700, 500, 0, -400)
  expect (visit.view().top_left - before - vec2(0, 500)).length() < 1
  visit.look()
  expect is_gray(visit.color_at(shore.rocks[11].at))
  expect gift_count(visit.tab) == "1"

  visit.tab.click(css(".ledger button"))
  visit.turn_to(visit.twin.beach.gifts[0].origin)
  visit.look()
  expect is_dark(visit.opening_color(0))

  expect picked_gifts(visit.tab).size == 1
  visit.tab.press_in(canvas, "enter")
  wait(100ms)
  expect gift_count(visit.tab) == "2"
  expect picked_gifts(visit.tab).size == 0
}

// Whether Pebble's tag is under the middle of a phone's window.
fn is_in_middle(tab: BrowserTab) -> Bool {
  tag = tab.bounding_box(css(".name-tag"))
  (tag.x + tag.width / 2 - 187.5).abs() < 0.1 and 370 < tag.y <= 402.1
}

type Look = zoom_button | zoom_key | wheel | pinch | tap | drag | arrow | gift | show | close

test "the view follows a picked crab, until it's moved some other way than by zooming" {
  set_time_limit(8m)
  var visit = paused_phone()
  tab = visit.tab
  visit.adopt(snug_crab)
  tab.tap("Fast forward")
  for look in Look.all {
    expect (look, is_in_middle(tab)) == (look, true)
    match look {
      :zoom_button => tab.click("Zoom in")
      :zoom_key => tab.press_in(canvas, "-")
      :wheel => tab.scroll_by(canvas, 30, -50)
      :pinch => {
        tab.finger_down(canvas, 100, 300)
        tab.finger_down(canvas, 200, 300, finger: 2)
        tab.finger_move(canvas, 240, 320, finger: 2)
        tab.finger_up(finger: 2)
        tab.finger_move(canvas, 104, 303)
        tab.finger_up()
      }
      :tap => tap_at(tab, 320, 260)
      :drag => visit.drag(40, 0)
      :arrow => tab.press_in(canvas, "left")
      :gift => tab.click(css(".ledger li:first-child button"))
      :show => {
        while not tab.is_visible(out_of_view) { tap_at(tab, 4, 300) }
        tab.click("Show")
      }
      :close => tab.click("Pebble")
    }

    tab.press("p")
    wait(3s)
    tab.press("p")
    is_followed = look is :zoom_button | :zoom_key | :wheel | :pinch | :tap
    expect (look, is_in_middle(tab)) == (look, is_followed)
    expect (look, card_says(tab).is_empty()) == (look, look == :close)
    if not is_followed {
      for _ in 0..2 { tab.click("Pebble") }
      wait(100ms)
    }
  }
}
