// The choices about the back, and the thread that they take.
import extra/data_table
import ../rules/cloth { millimeter }
import ../rules/habits { Allowance, max_allowance, max_longest_cm, max_spare_cm, min_longest_cm }
import ../rules/usage { Usage, usages }
import ../state/back
import ../wording { in_centimeters, what_is_spare }
import ./bobbin { Bobbin }

pub view Ledger() {
  <div class="ledger">
    <Choices/>
    <Lengths/>
  </div>
}

fn set_allowance(millimeters: Int) {
  back.set_allowance(Allowance.of(millimeters * millimeter) else return)
}

view Choices() {
  live allowance = back.habits.allowance / millimeter
  live saving_mm = back.plan.saving_mm

  <section>
    <div class="choice">
      <label for="allowance">"Bare cloth a dark thread may cross"</label>
      <output for="allowance">"{@allowance} mm"</output>
    </div>
    <input
      id="allowance"
      type="range"
      min="0"
      max={max_allowance / millimeter}
      value={@allowance}
      on.input={set_allowance(value)}
    />
    <p class="muted">"Any more would show through, so it's cut instead."</p>
  </section>
  <section>
    <div class="choice">
      <label for="longest">"Longest thread"</label>
      <output for="longest">"{back.habits.longest_cm} cm"</output>
    </div>
    <input
      id="longest"
      type="range"
      min={min_longest_cm}
      max={max_longest_cm}
      value={back.habits.longest_cm}
      on.input={back.set_longest(value)}
    />
    <div class="choice">
      <label for="spare">"Spare for the needle"</label>
      <input
        id="spare"
        type="range"
        min="0"
        max={max_spare_cm}
        value={back.habits.spare_cm}
        on.input={back.set_spare(value)}
      />
      <output for="spare">"{back.habits.spare_cm} cm"</output>
    </div>
    <p class="muted">{what_is_spare(back.habits.spare_cm)}</p>
  </section>
  <section>
    <div class="choice">
      <label for="tidy">"Tidy the back"</label>
      <input
        id="tidy"
        type="checkbox"
        role="switch"
        checked={back.habits.is_tidy}
        on.change={back.set_tidy(checked)}
      />
    </div>
    <p class="muted saving" role="status">
      if not back.habits.is_tidy {
        "Sew neighbors together, and cut long carries."
      } else if @saving_mm == 0 {
        "Tidying found no thread to save. The front is just the same."
      } else {
        "That saves {in_centimeters(@saving_mm)} cm. The front is just the same."
      }
    </p>
  </section>
}

view Lengths() {
  live rows = usages(back.plan)
  live columns = [
    data_table.column("floss", "Color", sortable: false),
    data_table.column("cuts", "Cuts", sortable: false),
    data_table.column("front_mm", "Front", sortable: false),
    data_table.column("back_mm", "Back", sortable: false),
    data_table.column("needed_mm", "Needed"),
  ]
  live table = data_table.table(@rows, row => row.floss.name, @columns, default_sort: "-needed_mm")

  <section>
    <h2>
      "Thread needed"
      <small class="total">"{in_centimeters(back.plan.needed_mm())} cm in all"</small>
    </h2>
    if @rows.is_empty() {
      <p class="muted">"Nothing is sewn yet. Flip to the front, and sketch something."</p>
    } else {
      <p class="muted">"In cm. Pick a color to follow it. Dark ones have a ●."</p>
      <data_table.Table
        table={@table}
        label="Thread needed, in centimeters"
        cards={false}
        cell={UsageCell}
        class="lengths"
      />
    }
  </section>
}

pub view UsageCell(usage: Usage, field: Text) {
  match field {
    "floss" => <button
      class="plain color"
      aria-label="Follow {usage.floss.title}"
      aria-pressed={back.followed == usage.floss}
      on.click={back.toggle_following(usage.floss)}
    >
      <Bobbin floss={usage.floss}/>
      <span class.dark-thread={usage.floss.is_dark()}>{usage.floss.title}</span>
    </button>
    "cuts" => "{usage.cuts}"
    "front_mm" => "{in_centimeters(usage.front_mm)}"
    "back_mm" => "{in_centimeters(usage.back_mm)}"
    else => <strong>{in_centimeters(usage.needed_mm)}</strong>
  }
}
