import unicode
import widgets/dialog
import ../rules/game { Amount, Needs }
import ../rules/parts { Kind, catalog }
import ../store
import ./wording { changed_elsewhere, name_problem, reach }

// A game that hasn't been saved yet has no id.
pub data GameDraft { id: Int?, name: Text, needs: Needs }

fn needs_of(speed: Amount?, graphics: Amount?, memory_gb: Amount?) -> Needs? {
  Needs { speed: try speed, graphics: try graphics, memory_gb: try memory_gb }
}

pub view GameEditor(draft: GameDraft, on.close) {
  var name = draft.name
  var speed: Amount? = draft.needs.speed
  var graphics: Amount? = draft.needs.graphics
  var memory_gb: Amount? = draft.needs.memory_gb
  live needs = needs_of(@speed, @graphics, @memory_gb)
  live other_names = store.cafe.games.filter(it => it.id != draft.id).map(it => it.name)
  live is_outdated = draft.id is not none
    and not store.cafe.games.any(
      it => it.id == draft.id and it.name == draft.name and it.needs == draft.needs
    )
  live problem: Text? = if @is_outdated {
    changed_elsewhere
  } else {
    name_problem(@name, @other_names)
  }

  live title = if draft.id is none { "Add a game" } else { "Edit {draft.name}" }

  fn save() {
    store.catch_up()
    if @problem is none and @needs is some(needs) {
      store.change(cafe => cafe.save_game(draft.id, unicode.trim(@name), needs))
      on.close()
    }
  }

  <dialog.AlertDialog class="editor" aria-label={@title} on.close={on.close()}>
    <form on.submit={save()}>
      <h2>{@title}</h2>
      <label>"Name" <input value={edit @name} autofocus/></label>
      <div class="pair">
        <ScoreField label="Processor speed" kind={:processor} score={edit @speed}/>
        <ScoreField label="Graphics" kind={:card} score={edit @graphics}/>
      </div>
      <label>"Memory in GB" <input inputmode="numeric" value={edit @memory_gb}/></label>
      <p class="alert verdict" role="status">
        if @problem is some(problem) {
          {problem}
        } else if @needs is some(needs) {
          {reach(needs, store.cafe)}
        } else {
          "Give each need as a whole number, from 0 up."
        }
      </p>
      <footer>
        <button type="button" on.click={on.close()}>"Cancel"</button>
        <button class="primary" disabled={@problem is not none or @needs is none}>"Save"</button>
      </footer>
    </form>
  </dialog.AlertDialog>
}

// A bare score means little, so the hint names the weakest part that reaches it.
view ScoreField(label: Str, kind: Kind, edit score: Amount?) {
  live enough = catalog.filter(part => part.kind() == kind and part.strength() >= (@score else 0))

  <label>
    {label}
    <input inputmode="numeric" aria-label={label} value={edit @score}/>
    <small>
      match @enough.min_by(part => part.strength()) {
        some(part) => "{part.label()} is enough."
        none => "Nothing in the catalog is enough."
      }
    </small>
  </label>
}
