// The screen where the owner lists his computers.
import icons { Icon }
import widgets/toasts
import ../rules/build { Build, safe_watts }
import ../rules/cafe { Machine }
import ../rules/sample { build_of }
import ../store
import ./common { IconButton, PartName }
import ./editing { Draft }
import ./layout { Layout }
import ./machine_editor { MachineEditor, draft_of }
import ./monitor { Monitor }
import ./shelf { Shelf }
import ./wording { name_problem }

const plain_build = build_of(:yakal_mini, :mid, :agila_200g, [:ddr4_4], none, :lakas_250)

fn new_draft(build: Build, machines: [Machine]) -> Draft<Build> {
  names = machines.map(machine => machine.name)
  var number = machines.size + 1
  while name_problem("PC {number}", names) is not none { number += 1 }
  Draft { id: none, name: "PC {number}", details: build }
}

view Computers() at "/computers" in Layout {
  var draft: Draft<Build>? = none

  fn add(build: Build) { @draft = new_draft(build, store.cafe.machines) }

  <title>"Computers · Hand-Me-Downs"</title>
  <header>
    <hgroup>
      <h1>"Your computers"</h1><p>"Each screen lights up the games that its seat can run today."</p>
    </hgroup>
    <button class="primary" on.click={add(plain_build)}>
      <Icon name={icons.plus}/>"Add computer"
    </button>
  </header>
  if store.cafe.machines.is_empty() {
    <p class="empty">"Add your first computer, and then copy it for any others like it."</p>
  }
  <ul class="cards" tabindex="-1">
    for machine in store.cafe.machines {
      <MachineCard
        machine={machine}
        on.edit={@draft = draft_of(machine)}
        on.duplicate={add(machine.build)}
      />
    }
  </ul>
  <Shelf/>
  if @draft is some(draft) { <MachineEditor draft={draft} on.close={@draft = none}/> }
}

fn remove(machine: Machine) {
  store.change(cafe => cafe.remove_machine(machine.id))
  toasts.show("Removed {machine.name} and its parts. Undo is at the top.")
}

view MachineCard(machine: Machine, on.edit, on.duplicate) {
  live build = machine.build
  live playable = store.cafe.games.filter(game => game.needs.are_met_by(@build)).map(it => it.name)
  live caption = if @playable.is_empty() { "Runs no games" } else { "Runs {@playable.join(", ")}" }

  <li class="card machine">
    <div class="desk">
      <svg viewBox="-2 -2 108 68" role="img" aria-label={@caption} data-tip={@caption}>
        <Monitor games={store.cafe.games} build={@build} before={@build}/>
      </svg>
    </div>
    <div class="card-title">
      <h2>{machine.name}</h2>
      <IconButton icon={icons.pencil} label="Edit {machine.name}" on.click={on.edit()}/>
      <IconButton icon={icons.copy_plus} label="Copy {machine.name}" on.click={on.duplicate()}/>
      <IconButton icon={icons.trash_2} label="Remove {machine.name}" on.click={remove(machine)}/>
    </div>
    <small class="muted">"{@build.board.label} in a {@build.case.label}"</small>
    <div class="inside">
      <PartName part={:processor(@build.processor)}/>
      if @build.card is some(card) { <PartName part={:card(card)}/> }
      for slot, stick in @build.sticks key slot { <PartName part={:stick(stick)}/> }
      <PartName part={:supply(@build.supply)}/>
    </div>
    <label class="power">
      <small>"Draws {@build.watts()} W of a safe {safe_watts(@build.supply)} W"</small>
      <progress value={@build.watts()} max={safe_watts(@build.supply)}></progress>
    </label>
  </li>
}
