// How much of each color a plan takes, in the whole millimeters that the page shows.
import fields
import ./cloth { millimeter, whole_mm }
import ./floss { Floss }
import ./plan { Plan, Skein }
import ./thread { walked_length }

// Every thread ends in one cut.
pub data Usage { floss: Floss, front_mm: Int, back_mm: Int, needed_mm: Int, cuts: Int }
pub Usage is fields.Fields

fn usage_of(skein: Skein) -> Usage {
  // Someone who measures out this much doesn't run short, and has less than a millimeter over.
  spec walked = skein.threads.sum(thread => walked_length(thread, thread.spare))
  claim 0 <= result.needed_mm * millimeter - walked < millimeter
  claim result.front_mm + result.back_mm == result.needed_mm == skein.needed_mm()
  claim result.floss == skein.floss and result.cuts == skein.threads.size

  needed_mm = skein.needed_mm()
  front_mm = whole_mm(skein.front_length())
  Usage {
    floss: skein.floss,
    front_mm,
    back_mm: needed_mm - front_mm,
    needed_mm,
    cuts: skein.threads.size,
  }
}

fn usages(plan: Plan) -> List<Usage> {
  // There's one row for each color that has any thread, and none for another.
  spec used = plan.skeins.filter(skein => skein.threads.size > 0)
  claim result.size == used.size
  claim every i, usage in result {
    walked = used[i].threads.sum(thread => walked_length(thread, plan.habits.spare()))
    usage.floss == used[i].floss
      and usage.front_mm + usage.back_mm == usage.needed_mm
      and 0 <= usage.needed_mm * millimeter - walked < millimeter
  }

  // Front has only the stitches. Back has the carries, tails and spares, to within a millimeter.
  claim every i, usage in result {
    usage.front_mm == used[i].front_length().ceil_div(millimeter)
  }

  claim every i, usage in result {
    (usage.back_mm * millimeter - used[i].back_length()).abs() < millimeter
  }

  // The rows add up to the total.
  claim result.sum(usage => usage.needed_mm) == plan.needed_mm()

  proof unused_need_none(plan.skeins)
  plan.skeins.filter(skein => not skein.threads.is_empty()).map(skein => usage_of(skein))
}

// The rows of every list of lengths. Colors that tie are in the workbox's order.
pub fn longest_first(plan: Plan) -> List<Usage> {
  claim is_permutation(result, usages(plan))
  claim every i in 1..result.size { result[i - 1].needed_mm >= result[i].needed_mm }

  usages(plan).sorted_by(usage => -usage.needed_mm)
}

proof fn unused_need_none(skeins: [Skein]) {
  claim skeins.filter(skein => not skein.threads.is_empty()).sum(skein => skein.needed_mm())
    == skeins.sum(skein => skein.needed_mm())

  if skeins.size > 0 { unused_need_none(skeins[..skeins.size - 1]) }
}
