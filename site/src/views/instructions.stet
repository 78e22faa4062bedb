// The order of work, with one step current.
import browser
import icons { Icon }
import widgets/list_keys
import ../commands { perform }
import ../rules/step { Step }
import ../state/steps
import ../state/work
import ../wording { how_to_end, how_to_start, what_to_sew }
import ./bobbin { Bobbin }

pub view OfferSteps() {
  <button
    id="open-steps"
    class="outlined"
    disabled={work.front.is_empty()}
    on.click={perform(:open_steps)}
  >
    <Icon name={icons.list_ordered}/>
    "Sew it step by step"
  </button>
}

pub view Steps() {
  <section class="steps" aria-label="Steps">
    if steps.current is some(step) { <Current step={step}/> }
    <button class="small outlined done" on.click={perform(:stop)}>"Done"</button>
    // These are never disabled, which would take the focus from them at the ends.
    <div class="moves">
      <button
        class="outlined"
        aria-disabled={steps.position == 0}
        on.click={steps.go_to(steps.position - 1)}
      >
        "Previous"
      </button>
      <button
        class="primary"
        autofocus
        aria-disabled={steps.position == steps.all.size - 1}
        on.click={steps.go_to(steps.position + 1)}
      >
        "Next"
      </button>
    </div>
    if steps.has_route_changed {
      <p class="alert warning" role="alert">"The route has changed, so you're back at step 1."</p>
    }
    <StepList/>
    <button class="small outlined print" on.click={Window.print()}>
      <Icon name={icons.printer}/>
      "Print the pattern"
    </button>
  </section>
}

view Current(step: Step) {
  <div class="current" role="status">
    <h2>"Step {steps.position + 1} of {steps.all.size}"</h2>
    <Bobbin floss={step.floss}/>
    <p><strong>{what_to_sew(step)}</strong><br/>{how_to_start(step)}<br/>{how_to_end(step)}</p>
  </div>
}

fn move_in_list(event: KeyEvent) {
  move = list_keys.move_for(event.key, :column) else return
  event.prevent_default()
  next = list_keys.item_after(move, steps.position, steps.all.size, :stop, _ => true) else return
  steps.go_to(next)
  Window.focus("step-{steps.position}")
}

// Tab stops only at the current step, and the arrows go to the others.
view StepList() {
  // This scrolls the list and nothing round it, so that the hoop and Next stay in view.
  task reveal_current {
    restart on steps.position, steps.has_route_changed

    await next_draw()
    list = document.element("ol#step-list")
    row = list.query_selector("[aria-current=step]")?.get_bounding_client_rect() else return
    shown = list.get_bounding_client_rect()
    list.scroll_top += min(row.top - shown.top, max(row.bottom - shown.bottom, 0.0))
  }

  <ol id="step-list" aria-label="Every step" on.keydown={move_in_list(event)}>
    for i, step in steps.all key i {
      <li>
        <button
          id="step-{i}"
          class="plain"
          tabindex={if i == steps.position { 0 } else { -1 }}
          aria-current={if i == steps.position { "step" } else { "false" }}
          on.click={steps.go_to(i)}
        >
          <span class="muted ordinal">"{i + 1}"</span>
          <Bobbin floss={step.floss}/>
          <span>
            {what_to_sew(step)}
            <small class="muted">"{how_to_start(step)} {how_to_end(step)}"</small>
          </span>
        </button>
      </li>
    }
  </ol>
}
