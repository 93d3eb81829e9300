import unicode
import widgets/dialog
import ../rules/cafe { Cafe }
import ../rules/game { Amount, Game, Needs }
import ../rules/parts { Kind, catalog }
import ../store
import ./editing { Draft }
import ./wording { reach }

pub fn draft_of(game: Game) -> Draft<Needs> {
  Draft { id: game.id, name: game.name, details: game.needs }
}

fn problem_with(draft: Draft<Needs>, name: Str, cafe: Cafe) -> Text? {
  draft.problems(name, cafe.games.map(draft_of)).first()
}

fn needs_of(speed: Amount?, graphics: Amount?, memory_gb: Amount?) -> Needs? {
  Needs { speed: try speed, graphics: try graphics, memory_gb: try memory_gb }
}

pub view GameEditor(draft: Draft<Needs>, on.close) {
  var name = draft.name
  var speed: Amount? = draft.details.speed
  var graphics: Amount? = draft.details.graphics
  var memory_gb: Amount? = draft.details.memory_gb
  live needs = needs_of(@speed, @graphics, @memory_gb)
  live problem = problem_with(draft, @name, store.cafe)
  live title = if draft.id is none { "Add a game" } else { "Edit {draft.name}" }

  fn save() {
    entered = @needs else return
    is_saved = store.change_if(
      cafe => problem_with(draft, @name, cafe) is none,
      cafe => cafe.save_game(draft.id, unicode.trim(@name), entered),
    )

    if is_saved { on.close() }
  }

  <dialog.AlertDialog class="editor" aria-label={@title} on.close={on.close()}>
    <form on.submit={save()}>
      <h2>{@title}</h2>
      <label>"Name" <input value={edit @name} autofocus/></label>
      <div class="pair">
        <ScoreField label="Processor speed" kind={:processor} score={edit @speed}/>
        <ScoreField label="Graphics" kind={:card} score={edit @graphics}/>
      </div>
      <label>"Memory in GB" <input inputmode="numeric" value={edit @memory_gb}/></label>
      <p class="alert verdict" role="status">
        if @problem is some(problem) {
          {problem}
        } else if @needs is some(needs) {
          {reach(needs, store.cafe)}
        } else {
          "Give each need as a whole number, from 0 up."
        }
      </p>
      <footer>
        <button type="button" on.click={on.close()}>"Cancel"</button>
        <button class="primary" disabled={@problem is not none or @needs is none}>"Save"</button>
      </footer>
    </form>
  </dialog.AlertDialog>
}

// A bare score means little, so the hint names the weakest part that reaches it.
view ScoreField(label: Str, kind: Kind, edit score: Amount?) {
  live enough = catalog.filter(part => part.kind() == kind and part.strength() >= (@score else 0))

  <label>
    {label}
    <input inputmode="numeric" aria-label={label} value={edit @score}/>
    <small>
      match @enough.min_by(part => part.strength()) {
        some(part) => "{part.label()} is enough."
        none => "Nothing in the catalog is enough."
      }
    </small>
  </label>
}
