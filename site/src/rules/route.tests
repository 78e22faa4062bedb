import ./habits { Allowance, Spare }
import ./helpers { at, run_of, sewn }

// Two stitches in a line, with `gap` between the holes. Each hides the nearest 5 of that, but
// for its very edge, which adds 1 to what's bare.
fn pair(floss: Floss, gap: Int) -> List<Stitch> {
  [sewn(at(-40, 0), at(0, 0), floss: floss), sewn(at(gap, 0), at(gap + 40, 0), floss: floss)]
}

fn count_threads(front: [Stitch], allowance: Allowance, is_tidy: Bool = false) -> Int {
  route(front[0].floss, front.map(stitch => Run(stitch)), Cover(front), Habits {
    allowance,
    is_tidy,
  }).size
}

test "a dark thread is carried over just what's allowed, and cut at any more" {
  expect count_threads(pair(:ink, 109), 100) == 1
  expect count_threads(pair(:ink, 109), 99) == 2
}

test "a pale thread is carried over any amount of bare cloth" {
  expect count_threads(pair(:butter, 900), 0) == 1
}

test "a dark thread is carried behind another color's stitches" {
  hidden = pair(:ink, 200) + [sewn(at(0, 0), at(200, 0), floss: :blush)]
  expect count_threads(hidden, 0) == 1
  expect count_threads(pair(:ink, 200), 0) == 2
}

test "a tidy embroiderer cuts when the carry is longer than two tails" {
  expect count_threads(pair(:butter, 300), 0, is_tidy: true) == 1
  expect count_threads(pair(:butter, 301), 0, is_tidy: true) == 2
}

test "with a spare, the carry has to be longer than that too" (spare_cm: Spare) {
  habits = Habits { allowance: 0, is_tidy: true, spare_cm }
  for (over, threads) in [(0, 1), (1, 2)] {
    front =
      [-680, -370 + 100 * spare_cm + over].map(x => sewn(at(x, 0), at(x + 10, 0), floss: :sky))
    expect route(:sky, [run_of(front)], Cover(front), habits).size == threads
  }
}

test "the needle never comes up through the hole that it has just gone down" {
  expect count_threads(pair(:butter, 0), 1000) == 2
}

test "a color with no stitches has no threads" {
  front = pair(:ink, 50)
  expect route(:sky, [run_of(front)], Cover(front), Habits { allowance: 0, is_tidy: false })
    .is_empty()
}

// A run of stitches that go to and fro along this row, each 19 mm long and 1 mm on from the last.
// So by itself it takes 29 mm, and 20 mm more for each stitch.
fn row(count: Int, y: Int, floss: Floss = :sky) -> List<Stitch> {
  List.filled_by(count, i => {
    (left, right) = (at(0, y + 10 * i), at(190, y + 10 * i))
    if i % 2 == 0 { sewn(left, right, floss: floss) } else { sewn(right, left, floss: floss) }
  })
}

// How many stitches each thread makes and how much stays on the cloth, when the longest is 20 cm.
fn threads_for(runs: [List<Stitch>], spare_cm: Spare = 0) -> List<(Int, Int)> {
  habits = Habits { allowance: 100, is_tidy: false, longest_cm: 20, spare_cm }
  threads = route(runs[0][0].floss, runs.map(run => run_of(run)), Cover(runs.flatten()), habits)
  threads.map(thread => (thread.stitches().size, thread.length - 100 * spare_cm))
}

test "a thread may be exactly the longest, and no more" {
  expect threads_for([row(4, 0), row(4, 150)]) == [(8, 2000)]
  expect threads_for([row(4, 0), row(4, 151)]) == [(4, 1090), (4, 1090)]
}

test "the spare is part of the longest thread, just once" {
  expect threads_for([row(2, 0), row(2, 130)], spare_cm: 8) == [(4, 1200)]
  expect threads_for([row(2, 0), row(2, 131)], spare_cm: 8) == [(2, 690), (2, 690)]
}

test "a run that fits a new thread only without its spare begins on what's left" {
  expect threads_for([row(2, 0), row(5, 20)], spare_cm: 7) == [(2, 690), (5, 1290)]
  expect threads_for([row(2, 0), row(5, 20)], spare_cm: 8) == [(4, 1090), (3, 890)]
}

test "a run that just fits a new thread is kept whole, and a longer one begins on what's left" {
  ending_at = [110, 109].map(x => row(8, 20) + [sewn(at(10, 90), at(220 - x, 90), floss: :sky)])
  expect threads_for([row(2, 0), ending_at[0]]) == [(2, 690), (9, 2000)]
  expect threads_for([row(2, 0), ending_at[1]]) == [(8, 1890), (3, 801)]
}

test "a run that's too long for any thread begins on a new one if not a stitch of it fits" {
  expect threads_for([row(8, 0), row(10, 80)]) == [(8, 1890), (8, 1890), (2, 690)]
}

test "each part of a run that's cut for bare cloth is kept whole by itself" {
  run = row(6, 40, floss: :ink) + row(6, 400, floss: :ink)
  expect threads_for([row(4, 0, floss: :ink), run]) == [(4, 1090), (6, 1490), (6, 1490)]
}

test "the longest stitch that a run may have fits the shortest thread, with the most spare" {
  across = sewn(at(-290, 0), at(290, 0), kind: :knot)
  expect threads_for([[across]], spare_cm: 10) == [(1, 1000)]
  expect fits_any_thread(across) and not fits_any_thread(Stitch { ..across, down: at(291, 0) })
}
