// One unbroken length of thread, as it's cut from the skein.
import ./cloth { Point, centimeter, distance, millimeter }
import ./habits { max_spare_cm, min_longest_cm }
import ./stitch { Stitch }

// This much is left on the back at each end of a thread, to fasten it.
pub const tail_length = 15 * millimeter

// What every thread takes besides its legs, and so what one more cut costs.
pub fn ends_length(spare: Int) -> Int { 2 * tail_length + spare }

// This is what the shortest thread has left, after two tails and the most spare for the needle.
const most_per_stitch = min_longest_cm * centimeter - ends_length(max_spare_cm * centimeter)

pub fn fits_any_thread(stitch: Stitch) -> Bool { stitch.length() <= most_per_stitch }

// Thread that runs across the back, from the hole where one stitch went down to the hole where the
// next comes up. A needle that came up through the same hole would pull the stitch out.
pub data Carry { from: Point, to: Point } where from != to

pub fn Carry.length(self) -> Int { distance(@from, @to) }

// The thread between one needle hole and the next.
pub type Leg = front(Stitch) | back(Carry)

pub fn Leg.start(self) -> Point {
  match self {
    :front(stitch) => stitch.up
    :back(carry) => carry.from
  }
}

pub fn Leg.end(self) -> Point {
  match self {
    :front(stitch) => stitch.down
    :back(carry) => carry.to
  }
}

pub spec fn Leg.length(self) -> Int {
  match self {
    :front(stitch) => stitch.length()
    :back(carry) => carry.length()
  }
}

pub fn Leg.stitch(self) -> Stitch? {
  if self is :front(stitch) { stitch } else { none }
}

pub fn Leg.carry(self) -> Carry? {
  if self is :back(carry) { carry } else { none }
}

// `length` is all that has to be cut: the legs, a tail at each end, and the spare for the needle.
pub type Thread { pub readonly legs: List<Leg>, pub readonly spare: Size, pub readonly length: Int }
  claim @length == @legs.sum(leg => leg.length()) + 2 * tail_length + @spare
  claim @length >= 2 * tail_length + @spare
  // At every hole, the thread passes through the cloth and goes on from there on the other side.
  claim every i in 1..@legs.size {
    @legs[i].start() == @legs[i - 1].end()
      and (@legs[i] is :front(_)) != (@legs[i - 1] is :front(_))
  }
  // It begins and ends with a stitch, so both of its tails hang on the back.
  claim @legs.size > 0 and @legs[0] is :front(_) and @legs[@legs.size - 1] is :front(_)
  // So just one carry joins each stitch to the next, from where that went down to where this came
  // up.
  claim @stitches().size == @carries().size + 1
  claim every i, carry in @carries() {
    carry.from == @stitches()[i].down and carry.to == @stitches()[i + 1].up
  }
  claim @first_hole() == @stitches()[0].up and @last_hole() == @stitches()[@carries().size].down

pub fn Thread.new(first: Stitch, spare: Size) -> Thread {
  Thread { legs: [:front(first)], spare, length: first.length() + ends_length(spare) }
}

pub fn Thread.first_hole(self) -> Point { @legs[0].start() }
pub fn Thread.last_hole(self) -> Point { @legs[@legs.size - 1].end() }
pub fn Thread.stitches(self) -> List<Stitch> { @legs.filter_map(leg => leg.stitch()) }
pub fn Thread.carries(self) -> List<Carry> { @legs.filter_map(leg => leg.carry()) }

// What's measured by following a thread from hole to hole, and adding its two tails and one spare.
pub spec fn walked_length(thread: Thread, spare: Int) -> Int {
  thread.legs.sum(leg => leg.length()) + 2 * tail_length + spare
}

// One thread that did the work of both would have a carry in place of two tails and a spare.
pub spec fn length_as_one(first: Thread, second: Thread) -> Int {
  carry = distance(first.last_hole(), second.first_hole())
  first.length + carry + second.length - 2 * tail_length - second.spare
}

pub fn Thread.length_with(self, next: Thread) -> Int {
  @length + distance(@last_hole(), next.first_hole()) + next.length - ends_length(next.spare)
}

// Carries the thread across the back to where `next` begins, and sews that one's stitches too.
pub fn Thread.join(edit self, next: Thread) {
  proved require next.first_hole() != @last_hole()
  claim @stitches() == old @stitches() + next.stitches()
  claim @carries()
    == old @carries() + [Carry { from: old @last_hole(), to: next.first_hole() }] + next.carries()
  claim @first_hole() == old @first_hole() and @last_hole() == next.last_hole()
  claim @length == length_as_one(old self, next) and @spare == old @spare

  length = @length_with(next)
  @legs.push(:back(Carry { from: @last_hole(), to: next.first_hole() }))
  @legs.extend(next.legs)
  @length = length
}

pub fn Thread.front_length(self) -> Int {
  claim result == @legs.sum(leg => if leg is :front(_) { leg.length() } else { 0 })

  proof sides_add_up(@legs)
  @stitches().sum(stitch => stitch.length())
}

// The spare is counted here, though it's snipped off.
pub fn Thread.back_length(self) -> Int {
  spec carried = @legs.sum(leg => if leg is :back(_) { leg.length() } else { 0 })
  claim result == carried + 2 * tail_length + @spare

  proof sides_add_up(@legs)
  @carries().sum(carry => carry.length()) + ends_length(@spare)
}

proof fn sides_add_up(legs: [Leg]) {
  claim legs.filter_map(leg => leg.stitch()).sum(stitch => stitch.length())
    == legs.sum(leg => if leg is :front(_) { leg.length() } else { 0 })
  claim legs.filter_map(leg => leg.carry()).sum(carry => carry.length())
    == legs.sum(leg => if leg is :back(_) { leg.length() } else { 0 })

  if legs.size > 0 { sides_add_up(legs[..legs.size - 1]) }
}
