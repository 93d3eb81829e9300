import icons { Icon }
import widgets/dialog
import widgets/toasts
import ../rules/offer { Offer }
import ../rules/story { Story }
import ../shopping
import ../store
import ./common { pesos }
import ./jobs { Job, chain_jobs, chain_title, trade_jobs, trades_note, trades_title }

pub view PlanButtons(offer: Offer, story: Story, is_outdated: Bool) {
  <div class="row plan-buttons">
    <button disabled={is_outdated} on.click={copy_to_clipboard(as_message(offer, story))}>
      <Icon name={icons.copy_icon}/>"Copy as a message"
    </button>
    <button class="primary" disabled={is_outdated} on.click={mark_done(story)}>
      <Icon name={icons.check}/>"Mark as done"
    </button>
  </div>
}

action mark_done(story: Story) {
  skip if running

  detail =
    "Your computers and your shelf will be updated to match, ready for next month's purchase."
  if not await dialog.confirm(
    "Have you made these swaps?",
    detail: detail,
    accept: "Update my computers",
  ) {
    return
  }

  // Another tab may have changed the cafe while the question was open.
  store.change(cafe => if cafe == story.before { cafe = story.after })
  if store.cafe == story.after {
    shopping.choose_best()
    toasts.show("Your computers are up to date.", kind: :success)
  } else {
    toasts.show(
      "The cafe has changed since that plan was made, so it wasn't applied.",
      kind: :warning,
    )
  }
}

action copy_to_clipboard(text: Text) {
  skip if running

  if await Clipboard.write(text) {
    toasts.show("Copied, to paste to whoever has the screwdriver.")
  } else {
    toasts.show("This browser wouldn't copy it.", kind: :error)
  }
}

fn as_message(offer: Offer, story: Story) -> Text {
  var lines = offer.plan.purchases.map(part => "Buy {part.label()}: {pesos(part.price())}")
  lines.push("Total: {pesos(offer.price)}")
  if not story.trades.is_empty() {
    lines.push("\n{trades_title}. {trades_note}")
    lines.append(trade_jobs(story).flat_map(job => lines_for(job)))
    if not story.refits.is_empty() { lines.push("\n{chain_title}.") }
  }

  lines.append(chain_jobs(story).flat_map(job => lines_for(job)))
  lines.join("\n")
}

fn lines_for(job: Job) -> List<Text> {
  var lines: List<Text> = ["\n{job.number}. {job.title}"]
  for move in job.moves { lines.push("{move.verb} {move.part.label()} {move.place}") }
  if job.computers is [only] {
    return lines + only.new_games.map(game => "Now runs {game.name}")
  }

  for computer in job.computers {
    lines.push(computer.summary())
    for game in computer.new_games { lines.push("{computer.name} now runs {game.name}") }
  }

  lines
}
