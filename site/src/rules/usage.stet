// How much of each color a plan takes, in the whole millimeters that the page shows.
import fields
import ./cloth { millimeter }
import ./floss { Floss }
import ./plan { Plan, Skein }
import ./thread { walked_length }

// Every thread ends in one cut.
pub data Usage { floss: Floss, front: Int, back: Int, needed: Int, cuts: Int }
pub Usage is fields.Fields

fn usage_of(skein: Skein) -> Usage {
  // Someone who measures out this much doesn't run short, and has less than a millimeter over.
  spec walked = skein.threads.sum(thread => walked_length(thread, thread.spare))
  claim 0 <= result.needed * millimeter - walked < millimeter
  claim result.front + result.back == result.needed == skein.needed()
  claim result.floss == skein.floss and result.cuts == skein.threads.size

  needed = skein.needed()
  front = skein.front_length().ceil_div(millimeter)
  Usage { floss: skein.floss, front, back: needed - front, needed, cuts: skein.threads.size }
}

pub fn usages(plan: Plan) -> List<Usage> {
  // There's one row for each color that has any thread, and none for another.
  spec used = plan.skeins.filter(skein => skein.threads.size > 0)
  claim result.size == used.size
  claim every i, usage in result {
    walked = used[i].threads.sum(thread => walked_length(thread, plan.habits.spare()))
    usage.floss == used[i].floss
      and usage.front + usage.back == usage.needed
      and 0 <= usage.needed * millimeter - walked < millimeter
  }

  // Front has only the stitches. Back has the carries, tails and spares, to within a millimeter.
  claim every i, usage in result { usage.front == used[i].front_length().ceil_div(millimeter) }
  claim every i, usage in result {
    (usage.back * millimeter - used[i].back_length()).abs() < millimeter
  }

  // The rows add up to the total.
  claim result.sum(usage => usage.needed) == plan.needed()

  proof unused_need_none(plan.skeins)
  plan.skeins.filter(skein => not skein.threads.is_empty()).map(skein => usage_of(skein))
}

proof fn unused_need_none(skeins: [Skein]) {
  claim skeins.filter(skein => not skein.threads.is_empty()).sum(skein => skein.needed())
    == skeins.sum(skein => skein.needed())

  if skeins.size > 0 { unused_need_none(skeins[..skeins.size - 1]) }
}

pub fn in_centimeters(millimeters: Int) -> Text {
  require millimeters >= 0

  "{(millimeters / 10).with_commas()}.{millimeters % 10}"
}

expect [0, 7, 120, 12_345].map(length => in_centimeters(length))
  == ["0.0", "0.7", "12.0", "1,234.5"]
