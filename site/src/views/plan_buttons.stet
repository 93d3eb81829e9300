import icons { Icon }
import widgets/dialog
import widgets/toasts
import ../rules/offer { Offer }
import ../rules/step { Step, steps_of }
import ../rules/story { Story }
import ../choosing
import ../store
import ./common { pesos }
import ./step_wording { chain_title, moves_in, summary_of, title_of, trades_note, trades_title }

pub view PlanButtons(offer: Offer, story: Story, is_outdated: Bool) {
  <div class="row plan-buttons">
    <button disabled={is_outdated} on.click={copy_to_clipboard(as_message(offer, story))}>
      <Icon name={icons.copy_icon}/>"Copy as a message"
    </button>
    <button class="primary" disabled={is_outdated} on.click={mark_done(story)}>
      <Icon name={icons.check}/>"Mark as done"
    </button>
  </div>
}

action mark_done(story: Story) {
  skip if running

  detail =
    "Your computers and your shelf will be updated to match, ready for next month's purchase."
  if not await dialog.confirm(
    "Have you made these swaps?",
    detail: detail,
    accept: "Update my computers",
  ) {
    return
  }

  // If another tab marked this plan as done meanwhile, the computers are up to date all the same.
  if store.replace_cafe(story.before, story.after) is :done | :done_elsewhere {
    choosing.choose_best()
    toasts.show("Your computers are up to date.", kind: :success)
  } else {
    toasts.show(
      "The cafe has changed since that plan was made, so it wasn't applied.",
      kind: :warning,
    )
  }
}

action copy_to_clipboard(text: Text) {
  skip if running

  if await Clipboard.write(text) {
    toasts.show("Copied, to paste to whoever has the screwdriver.")
  } else {
    toasts.show("This browser wouldn't copy it.", kind: :error)
  }
}

fn as_message(offer: Offer, story: Story) -> Text {
  var lines = offer.plan.purchases.map(part => "Buy {part.label()}: {pesos(part.price())}")
  lines.push("Total: {pesos(offer.price)}")
  steps = steps_of(story)
  if not story.trades.is_empty() {
    lines.push("\n{trades_title}. {trades_note}")
    lines.append(steps.filter(step => step.is_trade()).flat_map(step => lines_for(step, story)))
    if not story.refits.is_empty() { lines.push("\n{chain_title}.") }
  }

  lines.append(steps.filter(step => not step.is_trade()).flat_map(step => lines_for(step, story)))
  lines.join("\n")
}

fn lines_for(step: Step, story: Story) -> List<Text> {
  var lines: List<Text> = ["\n{step.number}. {title_of(step, story)}"]
  for move in moves_in(step, story) { lines.push("{move.verb} {move.part.label()} {move.place}") }
  if step.changes is [only] {
    return lines + story.new_games(only).map(game => "Now runs {game.name}")
  }

  for change in step.changes {
    lines.push(summary_of(change, story))
    for game in story.new_games(change) {
      lines.push("{story.name_at(change.seat)} now runs {game.name}")
    }
  }

  lines
}
