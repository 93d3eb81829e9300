import icons
import text_search
import widgets/combobox { Combobox }
import ../rules/parts { Part, catalog }
import ../store
import ./common { IconButton, PartName }

pub view Shelf() {
  var typed = ""
  live matches =
    catalog.filter(part => text_search.contains("{part.label()} {part.kind().label}", @typed))

  fn add(part: Part) {
    store.change(cafe => cafe.shelve([part]))
    @typed = ""
  }

  <section class="stack">
    <hgroup>
      <h2>"On the shelf"</h2>
      <p>"Spare parts cost nothing, so plans use them first. A plan's leftovers end up here."</p>
    </hgroup>
    <ul class="shelf" tabindex="-1">
      for at, part in store.cafe.shelf key at {
        <li>
          <PartName part={part}/>
          <IconButton
            icon={icons.x}
            label="Discard {part.label()}"
            on.click={store.change(cafe => cafe.discard(part))}
          />
        </li>
      }
      if store.cafe.shelf.is_empty() { <li class="bare muted">"The shelf is bare."</li> }
    </ul>
    <div class="picker">
      <Combobox
        aria-label="Add a spare part"
        placeholder="Add a spare part…"
        text={@typed}
        options={@matches}
        mode={:auto_highlight}
        no_options="The catalog has no such part."
        on.input={@typed = value}
        on.pick={add(value)}
      >
        view row(part) { <PartName part={part}/> }
      </Combobox>
    </div>
  </section>
}
