import ./helpers { at, sewn }

test "a thread goes front, back, front, and has a tail at each end" {
  (first, second) = (sewn(at(0, 0), at(40, 0)), sewn(at(40, 70), at(10, 110)))
  var thread = Thread(first, 0)
  thread.join(Thread(second, 0))
  expect thread.legs
    == [:front(first), :back(Carry { from: at(40, 0), to: at(40, 70) }), :front(second)]
  expect thread.front_length() == 40 + 50
  expect thread.back_length() == 70 + 150 + 150
  expect thread.length == 40 + 70 + 50 + 150 + 150
}

test "a thread has its spare once, on the back, however many are joined" {
  var thread = Thread(sewn(at(0, 0), at(40, 0)), 800)
  thread.join(Thread(sewn(at(40, 70), at(10, 110)), 800))
  expect thread.front_length() == 40 + 50
  expect thread.back_length() == 70 + 150 + 150 + 800
  expect thread.length == 40 + 70 + 50 + 150 + 150 + 800
}
