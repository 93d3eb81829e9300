// The button that records one numbered step of a plan.
import widgets/dialog
import widgets/toasts
import ../rules/recording { Recorded, record_step, steps_awaited }
import ../rules/step { Step }
import ../rules/story { Story }
import ../choosing
import ../store
import ./step_wording { names_in }

pub view StepButton(step: Step, story: Story, is_outdated: Bool) {
  live recorded = record_step(step, story)

  <div class="step-button">
    <button
      class="ghost small"
      aria-label="Done with step {step.number}"
      disabled={is_outdated or @recorded is none}
      on.click={if @recorded is some(it) { ask_to_record(step, story, it) }}
    >
      "Done"
    </button>
    if @recorded is none {
      <small class="muted awaited">{do_first(steps_awaited(step, story))}</small>
    }
  </div>
}

fn do_first(numbers: [Int]) -> Text {
  "Do {if numbers.size == 1 { "step" } else { "steps" }} {listed(numbers.map(it => "{it}"))} first."
}

fn listed(words: [Text]) -> Text {
  if words.size < 3 { return words.join(" and ") }
  "{words[..words.size - 1].join(", ")} and {words[words.size - 1]}"
}

action ask_to_record(step: Step, story: Story, recorded: Recorded) {
  skip if running

  names = listed(names_in(step, story))
  if not await dialog.confirm(
    "Have you done this step in {names}?",
    detail: "No other computer will change. Any part that's left over goes on the shelf, and the rest of the work is planned afresh.",
    accept: "Record this step",
  ) {
    return
  }

  // Unlike "Mark as done", this warns even if another tab recorded the same step meanwhile.
  if store.replace_cafe(story.before, recorded.after) == :done {
    choosing.choose_buying(recorded.left_to_buy)
    toasts.show("Recorded the step in {names}.", kind: :success)
  } else {
    toasts.show(
      "The cafe has changed since that plan was made, so the step wasn't recorded.",
      kind: :warning,
    )
  }
}
