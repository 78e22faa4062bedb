// The pattern on paper, which is printed in place of the page while the steps are open.
import ../paint/tracing { rough_shape, stitch_lines }
import ../rules/cloth { sewing_radius }
import ../rules/step { Step }
import ../rules/stitch { Stitch }
import ../state/back
import ../state/steps
import ../state/work
import ../wording { Choice, how_to_end, how_to_start, total_needed, what_is_spare, what_to_sew }
import ./lengths { LengthsTable }

pub view Printout() {
  <article class="printout">
    <Tracing/>
    <Summary/>
    <EveryStep/>
  </article>
}

// Every color is black here, so that the palest can be traced through linen.
view Tracing() {
  <figure class="tracing">
    <svg
      viewBox="-700 -700 1400 1500"
      width="140mm"
      height="150mm"
      role="img"
      aria-label="The front"
    >
      <circle class="rim" r={sewing_radius}/>
      <Stitches stitches={work.front} dot={6}/>
      <rect class="bar" x="-250" y="770" width="500" height="15"/>
    </svg>
    <figcaption>
      "The front at true size. If this bar isn't 50 mm long, print again at 100%."
    </figcaption>
  </figure>
}

view Summary() {
  <h2>"Thread needed: {total_needed(back.plan)}"</h2>
  <p>"Lengths are in cm. {what_is_spare(back.habits.spare_cm)}"</p>
  <LengthsTable class="figures">
    view color(floss) { {floss.title} }
  </LengthsTable>
  <ul class="choices">
    for choice in Choice.all {
      <li>"{choice.label}: {choice.setting(back.habits)}"</li>
    }
  </ul>
}

view EveryStep() {
  <h2>"Steps"</h2>
  <p class="legend">"Each map is of the front, with a ring round the step's first hole."</p>
  <svg class="shapes" aria-hidden="true">
    <defs><path id="rough-shape" d={rough_shape(work.front)}/></defs>
  </svg>
  <ol>
    for i, step in steps.all key i {
      <li>
        <StepMap step={step}/>
        <p>
          <strong>"Step {i + 1}"</strong>
          <br/>
          {what_to_sew(step)}
          <br/>
          {how_to_start(step)}
          <br/>
          {how_to_end(step)}
        </p>
      </li>
    }
  </ol>
}

view StepMap(step: Step) {
  <svg class="map" viewBox="-760 -760 1520 1520" role="img" aria-label="Where the step lies">
    <circle class="rim" r={sewing_radius}/>
    <use href="#rough-shape" fill="#d4d4d4"/>
    <Stitches stitches={step.stitches} dot={20}/>
    <circle class="first-hole" cx={step.first_hole().x} cy={step.first_hole().y} r="60"/>
  </svg>
}

// A knot is a dot of this radius, where its needle comes up.
view Stitches(stitches: List<Stitch>, dot: Int) {
  <path class="lines" d={stitch_lines(stitches)}/>
  for i, knot in stitches.filter(stitch => stitch.kind == :knot) key i {
    <circle class="knot" cx={knot.up.x} cy={knot.up.y} r={dot}/>
  }
}
