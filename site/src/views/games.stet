// The screen where the owner lists the games that customers ask for.
import icons { Icon }
import widgets/toasts
import ../rules/game { Game, Needs }
import ../rules/parts { Kind }
import ../store
import ./common { GameName, IconButton, Names, icon_of }
import ./editing { Draft }
import ./game_editor { GameEditor, draft_of }
import ./layout { Layout }
import ./wording { reach }

const new_game: Draft<Needs> = Draft {
  id: none,
  name: "",
  details: Needs { speed: 30, graphics: 30, memory_gb: 8 },
}

view Games() at "/games" in Layout {
  var draft: Draft<Needs>? = none

  <title>"Games · Hand-Me-Downs"</title>
  <header>
    <hgroup>
      <h1>"The games they ask for"</h1>
      <p>"See what each game needs, and what holds each seat back."</p>
    </hgroup>
    <button class="primary" on.click={@draft = new_game}>
      <Icon name={icons.plus}/>"Add game"
    </button>
  </header>
  if store.cafe.games.is_empty() {
    <p class="empty">"Add a game to see which seats can run it."</p>
  }
  <ul class="cards" tabindex="-1">
    for game in store.cafe.games {
      <GameCard game={game} on.edit={@draft = draft_of(game)}/>
    }
  </ul>
  if @draft is some(draft) { <GameEditor draft={draft} on.close={@draft = none}/> }
}

fn remove(game: Game) {
  store.change(cafe => cafe.remove_game(game.id))
  toasts.show("Removed {game.name}. Undo is at the top.")
}

view GameCard(game: Game, on.edit) {
  <li class="card">
    <div class="card-title">
      <h2><GameName game={game}/></h2>
      <IconButton icon={icons.pencil} label="Edit {game.name}" on.click={on.edit()}/>
      <IconButton icon={icons.trash_2} label="Remove {game.name}" on.click={remove(game)}/>
    </div>
    <label>
      <small class="reach">{reach(game.needs, store.cafe)}</small>
      <progress
        value={store.cafe.seats_for(game.needs)}
        max={max(1, store.cafe.machines.size)}
      ></progress>
    </label>
    <Need kind={:processor} amount="Speed {game.needs.speed}" needs={game.needs}/>
    <Need kind={:card} amount="Graphics {game.needs.graphics}" needs={game.needs}/>
    <Need kind={:memory} amount="{game.needs.memory_gb} GB" needs={game.needs}/>
  </li>
}

view Need(kind: Kind, amount: Str, needs: Needs) {
  live short = store.cafe.machines.filter(machine => needs.shortfalls(machine.build).has(kind))

  <div class="need kind-{kind.name}">
    <strong><Icon name={icon_of(kind)}/>{amount}</strong>
    <small class="muted">
      if @short.is_empty() {
        "No seat falls short"
      } else {
        "Too much for " <Names names={@short.map(it => it.name)} separator=","/>
      }
    </small>
  </div>
}
