// The pattern on paper, which is printed in place of the page while the steps are open.
import extra/data_table
import ../paint/tracing { rough_shape, stitch_lines }
import ../rules/cloth { millimeter, sewing_radius }
import ../rules/step { Step }
import ../rules/stitch { Stitch }
import ../rules/usage { Usage, usages }
import ../state/back
import ../state/steps
import ../state/work
import ../wording { how_to_end, how_to_start, in_centimeters, what_is_spare, what_to_sew }
import ./ledger { UsageCell }

pub view Printout() {
  <article class="printout">
    <Tracing/>
    <Lengths/>
    <Choices/>
    <EveryStep/>
  </article>
}

// Every color is black here, so that the palest can be traced through linen.
view Tracing() {
  <figure class="tracing">
    <svg
      viewBox="-700 -700 1400 1500"
      width="140mm"
      height="150mm"
      role="img"
      aria-label="The front"
    >
      <circle class="rim" r={sewing_radius}/>
      <Stitches stitches={work.front} dot={6}/>
      <rect class="bar" x="-250" y="770" width="500" height="15"/>
    </svg>
    <figcaption>
      "The front at true size. If this bar isn't 50 mm long, print again at 100%."
    </figcaption>
  </figure>
}

view Lengths() {
  live rows = usages(back.plan).sorted_by(usage => -usage.needed_mm)
  live columns = [
    ("floss", "Color"), ("cuts", "Cuts"), ("front_mm", "Front"), ("back_mm", "Back"),
    ("needed_mm", "Needed"),
  ].map(((field, label)) => data_table.column(field, label, sortable: false))
  live table = data_table.table(@rows, row => row.floss.name, @columns)

  <h2>"Thread needed: {in_centimeters(back.plan.needed_mm())} cm in all"</h2>
  <p>"Lengths are in cm. {what_is_spare(back.habits.spare_cm)}"</p>
  <data_table.Table
    table={@table}
    label="Thread needed, in centimeters"
    cards={false}
    cell={PlainCell}
    class="figures"
  />
}

view PlainCell(usage: Usage, field: Text) {
  if field == "floss" { {usage.floss.title} } else { <UsageCell usage={usage} field={field}/> }
}

view Choices() {
  <ul class="choices">
    <li>"Bare cloth a dark thread may cross: {back.habits.allowance / millimeter} mm"</li>
    <li>"Longest thread: {back.habits.longest_cm} cm"</li>
    <li>"Spare for the needle: {back.habits.spare_cm} cm"</li>
    <li>"Tidy the back: {if back.habits.is_tidy { "yes" } else { "no" }}"</li>
  </ul>
}

view EveryStep() {
  <h2>"Steps"</h2>
  <p class="legend">"Each map is of the front, with a ring round the step's first hole."</p>
  <svg class="shapes" aria-hidden="true">
    <defs><path id="rough-shape" d={rough_shape(work.front)}/></defs>
  </svg>
  <ol>
    for i, step in steps.all key i {
      <li>
        <StepMap step={step}/>
        <p>
          <strong>"Step {i + 1}"</strong>
          <br/>
          {what_to_sew(step)}
          <br/>
          {how_to_start(step)}
          <br/>
          {how_to_end(step)}
        </p>
      </li>
    }
  </ol>
}

view StepMap(step: Step) {
  <svg class="map" viewBox="-760 -760 1520 1520" role="img" aria-label="Where the step lies">
    <circle class="rim" r={sewing_radius}/>
    <use href="#rough-shape" fill="#d4d4d4"/>
    <Stitches stitches={step.stitches} dot={20}/>
    <circle class="first-hole" cx={step.first_hole().x} cy={step.first_hole().y} r="60"/>
  </svg>
}

// A knot is a dot of this radius, where its needle comes up.
view Stitches(stitches: List<Stitch>, dot: Int) {
  <path class="lines" d={stitch_lines(stitches)}/>
  for i, knot in stitches.filter(stitch => stitch.kind == :knot) key i {
    <circle class="knot" cx={knot.up.x} cy={knot.up.y} r={dot}/>
  }
}
