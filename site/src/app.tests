import test_tabs { css, open_tab, wait }
import ./helpers {
  current_step, is_blue, is_clear, is_red, open_with, saving, steps_label, thread_at, total,
}
import ./sketch/motifs { at, line }

with test_tabs

test "on a first visit, a sprig is sewn on the linen" {
  tab = open_tab("/")
  tab.set_frame_rate(5)
  wait(50ms)
  expect is_clear(thread_at(tab, "front", 145, -290))
  wait(5s)
  expect is_red(thread_at(tab, "front", 145, -290))
  expect is_clear(thread_at(tab, "front", 200, 550))
  expect tab.color_at(css(".front .frame"), 200.0, 200.0).a == 255
}

test "the README's example goes as it says" {
  set_time_limit(120s)
  tab = open_tab("/")
  tab.click("Flip to the back")
  expect total(tab) == "1,575.1 cm in all"
  tab.click("Tidy the back")
  expect total(tab) == "1,505.5 cm in all"
  expect saving(tab) == "That saves 69.6 cm. The front is just the same."
  tab.click(steps_label)
  expect tab.texts(css(".current"))
    == ["Step 1 of 66 Pine, 41 stitches Start a new thread of 27.5 cm. Fasten off."]
  tab.click("Next")
  expect current_step(tab) == "Step 2 of 66"
  tab.click("Done")
  expect current_step(tab) is none
}

test "a saved design is shown, with its later strokes on top, at any size" {
  tab = open_with([
    line(:poppy, [at(0, -300), at(400, -300)]),
    line(:indigo, [at(200, -400), at(200, 0)]),
  ])
  for width in [1280, 700] {
    tab.resize(width, 900)
    wait(50ms)
    expect is_red(thread_at(tab, "front", 100, -300))
      and is_blue(thread_at(tab, "front", 200, -300))
    expect is_clear(thread_at(tab, "front", -100, -300))
  }
}

test "random use doesn't break the page" {
  set_time_limit(120s)
  tab = open_with([line(:poppy, [at(0, 0), at(200, 0)])])
  tab.set_frame_rate(2)
  tab.run_random_steps(60)
}
