// The choices about the back, and the thread that they take.
import ../rules/cloth { millimeter }
import ../rules/floss { Floss }
import ../rules/habits { Allowance, max_allowance, max_longest_cm, max_spare_cm, min_longest_cm }
import ../state/back
import ../wording { Choice, in_centimeters, total_needed, what_is_spare }
import ./bobbin { Bobbin }
import ./lengths { LengthsTable }

pub view Ledger() {
  <div class="ledger">
    <Controls/>
    <ThreadNeeded/>
  </div>
}

fn set_allowance(millimeters: Int) {
  back.set_allowance(Allowance.of(millimeters * millimeter) else return)
}

view Controls() {
  live saving_mm = back.plan.saving_mm

  <section>
    <div class="choice">
      <label for="allowance">{Choice.allowance.label}</label>
      <output for="allowance">{Choice.allowance.setting(back.habits)}</output>
    </div>
    <input
      id="allowance"
      type="range"
      min="0"
      max={max_allowance / millimeter}
      value={back.habits.allowance / millimeter}
      on.input={set_allowance(value)}
    />
    <p class="muted">"Any more would show through, so it's cut instead."</p>
  </section>
  <section>
    <div class="choice">
      <label for="longest">{Choice.longest.label}</label>
      <output for="longest">{Choice.longest.setting(back.habits)}</output>
    </div>
    <input
      id="longest"
      type="range"
      min={min_longest_cm}
      max={max_longest_cm}
      value={back.habits.longest_cm}
      on.input={back.set_longest(value)}
    />
    <div class="choice">
      <label for="spare">{Choice.spare.label}</label>
      <input
        id="spare"
        type="range"
        min="0"
        max={max_spare_cm}
        value={back.habits.spare_cm}
        on.input={back.set_spare(value)}
      />
      <output for="spare">{Choice.spare.setting(back.habits)}</output>
    </div>
    <p class="muted">{what_is_spare(back.habits.spare_cm)}</p>
  </section>
  <section>
    <div class="choice">
      <label for="tidy">{Choice.tidy.label}</label>
      <input
        id="tidy"
        type="checkbox"
        role="switch"
        checked={back.habits.is_tidy}
        on.change={back.set_tidy(checked)}
      />
    </div>
    <p class="muted saving" role="status">
      if not back.habits.is_tidy {
        "Sew neighbors together, and cut long carries."
      } else if @saving_mm == 0 {
        "Tidying found no thread to save. The front is just the same."
      } else {
        "That saves {in_centimeters(@saving_mm)} cm. The front is just the same."
      }
    </p>
  </section>
}

view ThreadNeeded() {
  <section>
    <h2>"Thread needed" <small class="total">{total_needed(back.plan)}</small></h2>
    if back.plan.stitches.is_empty() {
      <p class="muted">"Nothing is sewn yet. Flip to the front, and sketch something."</p>
    } else {
      <p class="muted">"In cm. Pick a color to follow it. Dark ones have a ●."</p>
    }
    <LengthsTable class="lengths" color={FollowButton} can_reverse={true}/>
  </section>
}

view FollowButton(floss: Floss) {
  <button
    class="plain color"
    aria-label="Follow {floss.title}"
    aria-pressed={back.followed == floss}
    on.click={back.toggle_following(floss)}
  >
    <Bobbin floss={floss}/>
    <span class.dark-thread={floss.is_dark()}>{floss.title}</span>
  </button>
}
