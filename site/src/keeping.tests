// Where the piece is kept between visits.
import json
import test_tabs { BrowserTab, open_blank_tab, open_tab, wait }
import ./helpers { drag, is_clear, is_red, open_with, saved_strokes, thread_at }
import ./sketch/design { Design }
import ./sketch/motifs { at, knot }
import ./sketch/patterns { sprig }

with test_tabs

const notice = "Your saved piece couldn't be read."

// :unsent is the one area that Stet brings back after a crash, as test/crash.mjs shows.
test "a stroke is saved where it outlasts a crash" {
  tab = open_with([])
  drag(tab, [(0, 0)])
  expect tab.stored(:unsent, "design").map(text => json.decode<Design>(text).strokes.size) == 1
}

test "a piece from an earlier version of the page is carried on, and doesn't come back later" {
  earlier = knot(:poppy, at(200, 0))
  tab = open_blank_tab()
  tab.set_reduced_motion(true)
  tab.store(:local, "design", json.encode(Design { strokes: [earlier] }))
  tab.visit("/")
  wait(50ms)
  expect is_red(thread_at(tab, "front", 200, 0))
  drag(tab, [(0, 0)])
  expect saved_strokes(tab).size == 2 and saved_strokes(tab)[0] == earlier
  tab.click("Bare linen")
  tab.reload()
  wait(50ms)
  expect is_clear(thread_at(tab, "front", 200, 0))
}

fn open_unreadable(text: Str = "garbage") -> BrowserTab {
  tab = open_with([])
  tab.store(:unsent, "design", text)
  tab.reload()
  wait(50ms)
  tab
}

fn shows_sprig(tab: BrowserTab) -> Bool { is_red(thread_at(tab, "front", 145, -290)) }

fn has_text_stored(tab: BrowserTab, text: Str) -> Bool {
  tab.stored_keys(:unsent).any(key => tab.stored(:unsent, key) == text)
}

test "a piece that can't be read gives the sprig and a notice, and its text is kept" {
  text = each("garbage", `{"strokes":[{"floss":"gold","nib":"line","points":[{"x":0,"y":0}]}]}`)
  tab = open_unreadable(text: text)
  expect shows_sprig(tab) and tab.is_visible(notice)
  drag(tab, [(0, 0)])
  wait(10m)
  expect tab.is_visible(notice)
  tab.click("Dismiss")
  expect not tab.is_visible(notice)
  tab.reload()
  wait(50ms)
  expect has_text_stored(tab, text) and not tab.is_visible(notice)
  expect saved_strokes(tab).size == sprig().size + 1
}

test "a first visit has no notice" {
  tab = open_tab("/")
  wait(50ms)
  expect not tab.is_visible(notice)
}

test "a tab that's open when the text becomes unreadable says so, and keeps the piece that it had" {
  is_heard = each(true, false)
  mine = knot(:poppy, at(200, 0))
  tab = open_with([mine])
  tab.store(:unsent, "design", "garbage", is_heard: is_heard)
  expect tab.is_visible(notice) == is_heard
  drag(tab, [(0, 0)])
  expect saved_strokes(tab).size == 2 and saved_strokes(tab)[0] == mine
  expect tab.is_visible(notice) and has_text_stored(tab, "garbage")
}

test "an earlier version's piece doesn't stand in for one that can't be read" {
  tab = open_unreadable()
  tab.store(:local, "design", json.encode(Design { strokes: [knot(:poppy, at(200, 0))] }))
  tab.reload()
  wait(50ms)
  expect shows_sprig(tab) and tab.is_visible(notice)
}

test "an earlier version's piece that can't be read gets the notice, until there's a newer one" {
  tab = open_blank_tab()
  tab.set_reduced_motion(true)
  tab.store(:local, "design", "garbage")
  tab.visit("/")
  wait(50ms)
  expect shows_sprig(tab) and tab.is_visible(notice)
  drag(tab, [(0, 0)])
  tab.reload()
  wait(50ms)
  expect not tab.is_visible(notice) and tab.stored(:local, "design") == "garbage"
}

test "with no room to keep the unread text elsewhere, it stays, and sketching goes on" {
  tab = open_unreadable()
  tab.set_storage_full(true)
  tab.click("Poppy")
  drag(tab, [(200, 550)])
  expect is_red(thread_at(tab, "front", 200, 550)) and has_text_stored(tab, "garbage")
}

test "sketching goes on when the browser's storage is full" {
  tab = open_with([])
  tab.set_storage_full(true)
  tab.click("Poppy")
  drag(tab, [(0, 0)])
  drag(tab, [(200, 0)])
  tab.click("Undo")
  tab.click("Redo")
  wait(50ms)
  expect is_red(thread_at(tab, "front", 0, 0)) and is_red(thread_at(tab, "front", 200, 0))
  expect saved_strokes(tab).is_empty()
  tab.set_storage_full(false)
  drag(tab, [(400, 0)])
  expect saved_strokes(tab).size == 3
}
