import test_tabs { css, open_tab, wait }
import ./helpers {
  drag, is_blue, is_clear, is_red, open_with, save_picture, saved_strokes, thread_at,
}
import ./sketch/motifs { at, line }
import ./sketch/patterns { sprig }

with test_tabs

test "on a first visit, a sprig is sewn on the linen" {
  tab = open_tab("/")
  tab.set_frame_rate(5)
  wait(50ms)
  expect is_clear(thread_at(tab, "front", 145, -290))
  wait(5s)
  expect is_red(thread_at(tab, "front", 145, -290))
  expect is_clear(thread_at(tab, "front", 200, 550))
  expect tab.color_at(css(".front .frame"), 200.0, 200.0).a == 255
}

test "a saved design is shown, with its later strokes on top, at any size" {
  tab = open_with([
    line(:poppy, [at(0, -300), at(400, -300)]),
    line(:indigo, [at(200, -400), at(200, 0)]),
  ])
  for width in [1280, 700] {
    tab.resize(width, 900)
    wait(50ms)
    expect is_red(thread_at(tab, "front", 100, -300))
      and is_blue(thread_at(tab, "front", 200, -300))
    expect is_clear(thread_at(tab, "front", -100, -300))
  }
}

test "a picture of both sides can be saved, once there's something to show" {
  tab = open_with([])
  expect tab.is_disabled("Save a picture")
  drag(tab, [(0, 0), (200, 100)])
  picture = save_picture(tab)
  expect tab.downloads().size == 1
  expect picture.name == "both-sides.png" and picture.body[1..4] == "PNG".bytes

  // A PNG's header has its width and height, and this one has room for one row of threads.
  expect picture.body.be32(16) == 2520 and picture.body.be32(20) == 1376
}

test "both sides fit a phone, and a finger can sketch there" {
  tab = open_with(sprig())
  tab.resize(360, 740)
  wait(50ms)
  tab.finger_down(css(".front"), 170.0, 170.0)
  tab.finger_move(css(".front"), 174.0, 172.0)
  tab.finger_up()
  expect saved_strokes(tab).last()?.points.size == 1
  for side in ["back", "front"] {
    expect not tab.overflows_horizontally(css("html"))
    expect not tab.bounding_box("Watch it sewn").overlaps(tab.bounding_box(css(".flip")))
    tab.click("Flip to the {side}")
    if side == "back" { expect not tab.overflows_horizontally(css(".lengths")) }
  }
}

test "random use doesn't break the page" {
  set_time_limit(120s)
  tab = open_with([line(:poppy, [at(0, 0), at(200, 0)])])
  tab.set_frame_rate(2)
  tab.run_random_steps(60)
}
