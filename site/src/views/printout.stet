// The pattern on paper, which is printed in place of the page while the steps are open.
import ../paint/tracing { stitch_lines }
import ../rules/cloth { sewing_radius }
import ../rules/stitch { Stitch }
import ../state/work

pub view Printout() {
  <article class="printout">
    <Tracing/>
  </article>
}

// Every color is black here, so that the palest can be traced through linen.
view Tracing() {
  <figure class="tracing">
    <svg viewBox="-700 -700 1400 1500" width="140mm" height="150mm" role="img" aria-label="The front">
      <circle class="rim" r={sewing_radius}/>
      <Stitches stitches={work.front} dot={6}/>
      <rect class="bar" x="-250" y="770" width="500" height="15"/>
    </svg>
    <figcaption>
      "The front at true size. If this bar isn't 50 mm long, print again at 100%."
    </figcaption>
  </figure>
}

// A knot is a dot of this radius, where its needle comes up.
view Stitches(stitches: List<Stitch>, dot: Int) {
  <path class="lines" d={stitch_lines(stitches)}/>
  for i, knot in stitches.filter(stitch => stitch.kind == :knot) key i {
    <circle class="knot" cx={knot.up.x} cy={knot.up.y} r={dot}/>
  }
}
