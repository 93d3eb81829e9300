import unicode
import widgets/dialog
import ../rules/build { Build }
import ../rules/cafe { Cafe, Machine }
import ../rules/parts { Board, Card, Case, Processor, Stick, Supply }
import ../store
import ./editing { Draft }
import ./wording { explain, specs }

pub fn draft_of(machine: Machine) -> Draft<Build> {
  Draft { id: machine.id, name: machine.name, details: machine.build }
}

pub view MachineEditor(draft: Draft<Build>, on.close) {
  var name = draft.name
  var build = draft.details
  live problems = problems_with(draft, @name, @build, store.cafe)
  live title = if draft.id is none { "Add a computer" } else { "Edit {draft.name}" }

  fn save() {
    is_saved = store.change_if(
      cafe => problems_with(draft, @name, @build, cafe).is_empty(),
      cafe => _ = cafe.save_machine(draft.id, unicode.trim(@name), @build),
    )

    if is_saved { on.close() }
  }

  <dialog.AlertDialog class="editor" aria-label={@title} on.close={on.close()}>
    <form on.submit={save()}>
      <h2>{@title}</h2>
      <label>"Name" <input value={edit @name} autofocus/></label>
      <BuildFields build={edit @build}/>
      <div
        class="alert verdict"
        class.success={@problems.is_empty()}
        class.danger={not @problems.is_empty()}
        role="status"
      >
        <div>
          for problem in @problems { <p>{problem}</p> }
          if @problems.is_empty() { <p>"It all fits, and draws {@build.watts()} W."</p> }
        </div>
      </div>
      <footer>
        <button type="button" on.click={on.close()}>"Cancel"</button>
        <button class="primary" disabled={not @problems.is_empty()}>"Save"</button>
      </footer>
    </form>
  </dialog.AlertDialog>
}

fn problems_with(draft: Draft<Build>, name: Str, build: Build, cafe: Cafe) -> List<Text> {
  faults = build.faults().map(fault => explain(fault, build))
  draft.problems(name, cafe.machines.map(draft_of), faults: faults)
}

view BuildFields(edit build: Build) {
  <div class="pair">
    <label>
      "Board"
      <select value={edit @build.board}>
        for it in Board.all {
          <option value={it.name}>
            "{it.label}: {it.socket.label}, {it.memory_slots} × {it.memory_type.label}"
          </option>
        }
      </select>
    </label>
    <label>
      "Case"
      <select value={edit @build.case}>
        for it in Case.all {
          <option value={it.name}>
            "{it.label}: {it.card_mm} mm, {it.card_slots.with_noun("slot", "slots")}"
          </option>
        }
      </select>
    </label>
  </div>
  <label>
    "Processor"
    <select value={edit @build.processor}>
      for it in Processor.all {
        <option value={it.name}>"{it.label}: {specs(:processor(it))}"</option>
      }
    </select>
  </label>
  <label>
    "Graphics card"
    <select value={edit @build.card}>
      <option value="">"None"</option>
      for it in Card.all {
        <option value={it.name}>"{it.label}: {specs(:card(it))}"</option>
      }
    </select>
  </label>
  <MemoryFields sticks={edit @build.sticks} slots={@build.board.memory_slots}/>
  <label>
    "Power supply"
    <select value={edit @build.supply}>
      for it in Supply.all {
        <option value={it.name}>"{it.label}: {specs(:supply(it))}"</option>
      }
    </select>
  </label>
}

const most_slots = Board.all.map(board => board.memory_slots).max() else 0

view MemoryFields(edit sticks: List<Stick>, slots: Int) {
  // A build's list has no gaps, but here a stick stays in its slot when an earlier one is emptied.
  var chosen: List<Stick?> = List.filled_by(most_slots, slot => @sticks.get(slot))

  <div class="pair">
    // A stick that's left over from a larger board stays in sight until it's taken out.
    for slot in 0..most_slots if slot < slots or @chosen[slot] is not none {
      <label>
        "Memory slot {slot + 1}"
        <select value={edit @chosen[slot]} on.change={@sticks = @chosen.filter_map(stick => stick)}>
          <option value="">"Empty"</option>
          for it in Stick.all { <option value={it.name}>{it.label}</option> }
        </select>
      </label>
    }
  </div>
}
