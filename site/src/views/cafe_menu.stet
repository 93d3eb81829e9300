// Ways to replace the whole cafe, or to keep a copy of it. Undo reverses any of them.
import browser
import icons { Icon }
import json
import uploads
import widgets/dialog
import widgets/menus
import widgets/toasts
import ../rules/cafe { Cafe }
import ../rules/loss { has_nothing_to_lose }
import ../rules/sample
import ../store
import ./wording { name_problem }

pub view CafeMenu() {
  <menus.Popover class="ghost icon" aria-label="Backups and starting over" popup_label="Your cafe">
    view label() { <Icon name={icons.ellipsis}/> }
    <div class="choices">
      <small class="muted">"Your cafe is saved only in this browser."</small>
      <button on.click={download()}>"Download a backup"</button>
      <uploads.FileButton
        accept=".json"
        multiple={false}
        on.files={for file in value { restore(file) }}
      >
        "Open a backup"
      </uploads.FileButton>
      <button on.click={replace_with(Cafe(), "The cafe is empty.")}>
        "Start with an empty cafe"
      </button>
      <button on.click={replace_with(sample.cafe(), "This is the sample cafe.")}>
        "Load the sample cafe"
      </button>
    </div>
  </menus.Popover>
}

fn download() {
  Files.download(File([json.encode(store.cafe)], "cafe.json"))
  menus.close_popover()
}

action restore(file: File) {
  queue if running

  text = await Files.read_text(file)
  match json.try_decode<Cafe>(text else "") {
    some(cafe) if has_bad_name(cafe) =>
      toasts.show("Each computer and each game in a backup needs a name of its own.", kind: :error)
    some(cafe) if cafe.has_ids_left() => replace_with(cafe, "Opened the backup.")
    else => toasts.show("That file isn't a backup of a working cafe.", kind: :error)
  }
}

fn has_bad_name(cafe: Cafe) -> Bool {
  for names in [cafe.machines.map(it => it.name), cafe.games.map(it => it.name)] {
    for at, name in names {
      if name_problem(name, names[..at]) is not none { return true }
    }
  }

  false
}

action replace_with(replacement: Cafe, news: Text) {
  queue if running

  menus.close_popover()
  cafe = store.newest()
  if not has_nothing_to_lose(cafe, replacement) {
    is_agreed = await dialog.confirm(
      "Replace your cafe?",
      detail: what_would_go(cafe),
      accept: "Replace my cafe",
      is_destructive: true,
    )
    if not is_agreed { return }
  }

  // Another tab may have changed the cafe while the question was open.
  if store.replace_cafe(cafe, replacement) == :done {
    toasts.show("{news} Undo is at the top.")
  } else {
    toasts.show("The cafe has changed since you were asked, so it wasn't replaced.", kind: :warning)
  }
}

fn what_would_go(cafe: Cafe) -> Text {
  computers = cafe.machines.size.with_noun("computer", "computers")
  games = cafe.games.size.with_noun("game", "games")
  spares = cafe.shelf.size.with_noun("spare", "spares")
  "Its {computers}, {games} and {spares} would go. A backup keeps them, so download one first if you may want them back."
}
