// The button that records one numbered step of a plan.
import widgets/dialog
import widgets/toasts
import ../rules/cafe { Cafe }
import ../rules/recording { Recorded, record_step, steps_awaited }
import ../rules/story { Story }
import ../shopping
import ../store
import ./jobs { Job }

pub view StepButton(job: Job, story: Story, is_outdated: Bool) {
  live recorded = record_step(job.number, story)

  <div class="step-button">
    <button
      class="ghost small"
      aria-label="Done with step {job.number}"
      disabled={is_outdated or @recorded is none}
      on.click={if @recorded is some(it) { ask_to_record(job, story.before, it) }}
    >
      "Done"
    </button>
    if @recorded is none {
      <small class="muted awaited">{do_first(steps_awaited(job.number, story))}</small>
    }
  </div>
}

fn do_first(numbers: [Int]) -> Text {
  "Do {if numbers.size == 1 { "step" } else { "steps" }} {listed(numbers.map(it => "{it}"))} first."
}

fn listed(words: [Text]) -> Text {
  if words.size < 3 { return words.join(" and ") }
  "{words[..words.size - 1].join(", ")} and {words[words.size - 1]}"
}

action ask_to_record(job: Job, before: Cafe, recorded: Recorded) {
  skip if running

  names = listed(job.computers.map(it => it.name))
  if not await dialog.confirm(
    "Have you done this step in {names}?",
    detail: "No other computer will change. Any part that's left over goes on the shelf, and the rest of the work is planned afresh.",
    accept: "Record this step",
  ) {
    return
  }

  // Another tab may have changed the cafe while the question was open.
  if store.replace_cafe(before, recorded.after) {
    shopping.choose_buying(recorded.left_to_buy)
    toasts.show("Recorded the step in {names}.", kind: :success)
  } else {
    toasts.show(
      "The cafe has changed since that plan was made, so the step wasn't recorded.",
      kind: :warning,
    )
  }
}
