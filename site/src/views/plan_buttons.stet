import icons { Icon }
import widgets/dialog
import widgets/toasts
import ../rules/offer { Offer }
import ../rules/story { Story }
import ../shopping
import ../store
import ./common { pesos }

pub view PlanButtons(offer: Offer, story: Story) {
  live is_outdated = story.before != store.cafe

  <div class="row plan-buttons">
    <button disabled={@is_outdated} on.click={copy_to_clipboard(as_message(offer, story))}>
      <Icon name={icons.copy_icon}/>"Copy as a message"
    </button>
    <button class="primary" disabled={@is_outdated} on.click={mark_done(story)}>
      <Icon name={icons.check}/>"Mark as done"
    </button>
  </div>
}

action mark_done(story: Story) {
  skip if running

  detail =
    "Your computers and your shelf will be updated to match, ready for next month's purchase."
  if not await dialog.confirm(
    "Have you made these swaps?",
    detail: detail,
    accept: "Update my computers",
  ) {
    return
  }

  // Another tab may have changed the cafe while the question was open.
  store.change(cafe => if cafe == story.before { cafe = story.after })
  if store.cafe == story.after {
    shopping.choose_best()
    toasts.show("Your computers are up to date.", kind: :success)
  } else {
    toasts.show(
      "The cafe has changed since that plan was made, so it wasn't applied.",
      kind: :warning,
    )
  }
}

action copy_to_clipboard(text: Text) {
  skip if running

  if await Clipboard.write(text) {
    toasts.show("Copied, to paste to whoever has the screwdriver.")
  } else {
    toasts.show("This browser wouldn't copy it.", kind: :error)
  }
}

fn as_message(offer: Offer, story: Story) -> Text {
  var lines = offer.plan.purchases.map(part => "Buy {part.label()}: {pesos(part.price())}")
  lines.push("Total: {pesos(offer.price)}")
  for at, step in story.steps {
    lines.push("\n{at + 1}. Open {story.name_of(:step(at))}")
    for trip in story.departures(:step(at)) {
      lines.push("Take out {trip.part.label()} for {story.name_of(trip.to)}")
    }

    for trip in story.arrivals(:step(at)) {
      lines.push("Put in {trip.part.label()} from {story.name_of(trip.from)}")
    }

    for game in story.new_games(step) { lines.push("Now runs {game.name}") }
  }

  lines.join("\n")
}
