// The order of work, with one step current.
import icons { Icon }
import ../commands { perform }
import ../rules/step { Step }
import ../state/steps
import ../state/work
import ./bobbin { Bobbin }
import ./wording { how_to_end, how_to_start, what_to_sew }

pub view OfferSteps() {
  <button id="open-steps" class="outlined" disabled={work.front.is_empty()} on.click={perform(:open_steps)}>
    <Icon name={icons.list_ordered}/>
    "Sew it step by step"
  </button>
}

pub view Steps() {
  <section class="steps" aria-label="Steps">
    if steps.current is some(step) { <Current step={step}/> }
    <button class="small outlined done" on.click={perform(:stop)}>"Done"</button>
    // These are never disabled, which would take the focus from them at the ends.
    <div class="moves">
      <button class="outlined" aria-disabled={steps.position == 0} on.click={steps.go_to(steps.position - 1)}>
        "Previous"
      </button>
      <button
        id="next-step"
        class="primary"
        aria-disabled={steps.position == steps.all.size - 1}
        on.click={steps.go_to(steps.position + 1)}
      >
        "Next"
      </button>
    </div>
    if steps.has_route_changed {
      <p class="alert warning" role="alert">"The route has changed, so you're back at step 1."</p>
    }
    <StepList/>
  </section>
}

view Current(step: Step) {
  <div class="current" role="status">
    <h2>"Step {steps.position + 1} of {steps.all.size}"</h2>
    <Bobbin floss={step.floss}/>
    <p><strong>{what_to_sew(step)}</strong><br/>{how_to_start(step)}<br/>{how_to_end(step)}</p>
  </div>
}

view StepList() {
  <ol id="step-list" aria-label="Every step">
    for i, step in steps.all key i {
      <li>
        <button
          class="plain"
          aria-current={if i == steps.position { "step" } else { "false" }}
          on.click={steps.go_to(i)}
        >
          <span class="muted ordinal">"{i + 1}"</span>
          <Bobbin floss={step.floss}/>
          <span>
            {what_to_sew(step)}
            <small class="muted">"{how_to_start(step)} {how_to_end(step)}"</small>
          </span>
        </button>
      </li>
    }
  </ol>
}
