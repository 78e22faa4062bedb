// The route as steps to follow, and the one that the embroiderer has got to.
import widgets/toasts
import ../rules/step { steps_of }
import ./back
import ./work

pub var is_open = false

// Routing takes time, so this is read only while the steps are open.
pub live all = steps_of(back.plan)

var picked = 0

// Steps are counted from 0 here.
pub live position = if @picked < @all.size { @picked } else { 0 }
pub live current = if @is_open { @all.get(@position) } else { none }

// How many stitches have been made once the current step is done.
pub live sewn_count = @all[..min(@position + 1, @all.size)].sum(step => step.stitches.size)

pub fn open() {
  back.stop_following()
  @is_open = true
}

pub fn close() { @is_open = false }

pub fn go_to(position: Int) {
  if 0 <= position < @all.size { @picked = position }
}

// Undo can take the last stroke away, and so can another tab.
task close_when_empty {
  run while @is_open and work.front.is_empty()

  toasts.show("The hoop is empty now, so there are no steps to follow.")
  @is_open = false
}
