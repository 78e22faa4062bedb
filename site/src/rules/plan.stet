// The whole route of every color across both sides of the cloth.
import ./cloth { Point, whole_mm }
import ./cover { Cover, bare_between }
import ./floss { Floss }
import ./habits { Habits }
import ./order { Turn, drawn_order, keeps_layers, pile_at, run_by_run, sewing_order, sews_all }
import ./route { is_well_cut, route }
import ./run { Run, front_of }
import ./stitch { Stitch }
import ./thread { Thread }
import ./tidy { nearest_first }

// The threads that are cut from one color. A color that isn't used has none.
pub data Skein { floss: Floss, threads: List<Thread> }

pub fn Skein.front_length(self) -> Int { @threads.sum(thread => thread.front_length()) }
pub fn Skein.back_length(self) -> Int { @threads.sum(thread => thread.back_length()) }

pub fn Skein.length(self) -> Int {
  claim result == @front_length() + @back_length()

  @threads.sum(thread => thread.length)
}

// Each color is rounded up by itself, as it's measured out.
pub fn Skein.needed_mm(self) -> Int { whole_mm(@length()) }

// `stitches` has those of every color, in the order in which they're sewn. Only this file can make
// or change a plan, so whatever shows one is showing a route that keeps the rules for its `habits`.
// `saving_mm` is how much less it needs than it would untidied.
pub type Plan {
  pub readonly habits: Habits,
  pub readonly turns: List<Turn>,
  pub readonly stitches: List<Stitch>,
  pub readonly skeins: List<Skein>,
  pub readonly saving_mm: Int = 0,
}
  // Each color has a skein, whose threads make just that color's stitches.
  claim @skeins.map(skein => skein.floss) == Floss.all
  claim every skein in @skeins {
    skein.threads.flat_map(thread => thread.stitches())
      == @stitches.filter(stitch => stitch.floss == skein.floss)
  }
  // Every thread has the spare, and even so is no longer than the needle takes.
  claim every skein in @skeins {
    every thread in skein.threads {
      thread.spare == @habits.spare() and thread.length <= @habits.longest()
    }
  }

pub fn Plan.skein(self, floss: Floss) -> read Skein {
  claim result.floss == floss

  @skeins[Int(floss)]
}

pub fn Plan.length(self) -> Int { @skeins.sum(skein => skein.length()) }
pub fn Plan.needed_mm(self) -> Int { @skeins.sum(skein => skein.needed_mm()) }

// The plan has exactly the stitches that were drawn, and they lie on one another as they were
// drawn.
spec fn leaves_front_alone(plan: Plan, runs: [Run]) -> Bool {
  sews_all(plan.turns, runs)
    and keeps_layers(plan.turns, runs)
    and plan.stitches == run_by_run(plan.turns, runs)
    and is_permutation(plan.stitches, front_of(runs))
    and every point: Point {
      pile_at(point, plan.stitches) == pile_at(point, front_of(runs))
    }
}

spec fn is_cut_for(plan: Plan, front: [Stitch], habits: Habits) -> Bool {
  every skein in plan.skeins { is_well_cut(skein.threads, skein.floss, front, habits) }
}

pub fn Plan.new(runs: [Run], habits: Habits) -> Plan {
  claim result.habits == habits
  claim leaves_front_alone(result, runs)
  claim habits.is_tidy or result.stitches == front_of(runs)

  // It's cut as the habits call for, or else is left as it was drawn and cut as if untidied.
  claim is_cut_for(result, front_of(runs), habits)
    or (result.stitches == front_of(runs) and is_cut_for(result, front_of(runs), habits.untidied()))

  // Whatever the reasons for cutting are, nobody finds more dark thread behind bare cloth than they
  // allowed.
  claim every skein in result.skeins {
    every thread in skein.threads {
      every carry in thread.carries() {
        not skein.floss.is_dark()
          or bare_between(front_of(runs), carry.from, carry.to) <= habits.allowance
      }
    }
  }

  cover = Cover(front_of(runs))
  untidy = follow(drawn_order(runs), runs, cover, habits.untidied())
  if not habits.is_tidy { return untidy }

  // Cutting a carry can move every later cut, and so take a thread more.
  tidy = shorter_way(runs, cover, habits)
  saving_mm = untidy.needed_mm() - tidy.needed_mm()
  if saving_mm < 0 or tidy.length() > untidy.length() { return Plan { ..untidy, habits } }
  Plan { ..tidy, saving_mm }
}

pub proof fn tidying_takes_no_more(runs: [Run], habits: Habits) {
  claim if Plan(runs, habits) returns chosen and Plan(runs, habits.untidied()) returns untidy {
    chosen.length() <= untidy.length()
      and chosen.needed_mm() <= untidy.needed_mm()
      and chosen.saving_mm == untidy.needed_mm() - chosen.needed_mm()
  }
}

fn shorter_way(runs: [Run], cover: Cover, habits: Habits) -> Plan {
  as_drawn = follow(drawn_order(runs), runs, cover, habits)

  // Going to the nearest run can strand a needle, so it's now and then the longer way. A way that's
  // only just shorter may also need more, once each color is rounded up.
  reordered = follow(nearest_first(runs), runs, cover, habits)
  is_better =
    reordered.length() < as_drawn.length() and reordered.needed_mm() <= as_drawn.needed_mm()
  if is_better { reordered } else { as_drawn }
}

fn follow(turns: [Turn], runs: [Run], cover: Cover, habits: Habits) -> Plan {
  proved require sews_all(turns, runs) and keeps_layers(turns, runs)
  claim result.habits == habits and result.turns == turns and result.saving_mm == 0
  claim leaves_front_alone(result, runs)
  claim is_cut_for(result, cover.front, habits)

  stitches = sewing_order(turns, runs)
  in_turn = turns.map(turn => runs[turn])
  proof flat_map_same(in_turn, run => run.stitches, turns, turn => runs[turn].stitches)
  prove in_turn.flat_map(run => run.stitches) == stitches
  skeins = Floss.all.map(floss => Skein { floss, threads: route(floss, in_turn, cover, habits) })
  Plan { habits, turns, stitches, skeins }
}
