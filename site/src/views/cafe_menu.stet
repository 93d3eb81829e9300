// Ways to replace the whole cafe, or to keep a copy of it. Undo reverses any of them.
import browser
import icons { Icon }
import json
import uploads
import widgets/menus
import widgets/toasts
import ../rules/cafe { Cafe }
import ../rules/sample
import ../store

pub view CafeMenu() {
  <menus.Popover class="ghost icon" aria-label="Backups and starting over" popup_label="Your cafe">
    view label() { <Icon name={icons.ellipsis}/> }
    <div class="choices">
      <small class="muted">"Your cafe is saved only in this browser."</small>
      <button on.click={download()}>"Download a backup"</button>
      <uploads.FileButton
        accept=".json"
        multiple={false}
        on.files={for file in value { restore(file) }}
      >
        "Open a backup"
      </uploads.FileButton>
      <button on.click={replace_with(Cafe(), "The cafe is empty.")}>
        "Start with an empty cafe"
      </button>
      <button on.click={replace_with(sample.cafe(), "This is the sample cafe.")}>
        "Load the sample cafe"
      </button>
    </div>
  </menus.Popover>
}

fn download() {
  Files.download(File([json.encode(store.cafe)], "cafe.json"))
  menus.close_popover()
}

action restore(file: File) {
  queue if running

  text = await Files.read_text(file)
  match json.try_decode<Cafe>(text else "") {
    some(cafe) => replace_with(cafe, "Opened the backup.")
    none => toasts.show("That file isn't a backup of a working cafe.", kind: :error)
  }
}

fn replace_with(replacement: Cafe, news: Str) {
  store.change(cafe => cafe = replacement)
  menus.close_popover()
  toasts.show("{news} Undo is at the top.")
}
