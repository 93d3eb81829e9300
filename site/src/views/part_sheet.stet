// One part, tried against every computer.
import icons
import router
import widgets/dialog
import ../rules/build { Build }
import ../rules/fit { fit, with_part }
import ../rules/offer { Offer, best_for }
import ../rules/parts { Part }
import ../choosing
import ../shopping
import ../store
import ./common { IconButton, PartName, pesos }
import ./wording { explain, specs }

fn show_chain(offer: Offer) {
  choosing.stretch_to(offer)
  router.push("/")
}

pub view PartSheet(part: Part, on.close) {
  <dialog.Sheet side={:right} aria-label={part.label()} on.close={on.close()}>
    <div class="stack">
      <div class="card-title">
        <h2><PartName part={part}/></h2>
        <IconButton icon={icons.x} label="Close" on.click={on.close()}/>
      </div>
      <p class="muted">"{pesos(part.price())} · {specs(part)}"</p>
      if best_for(part, shopping.current_offers) is some(offer) {
        <button class="primary" on.click={show_chain(offer)}>
          if shopping.limits.allow(offer) {
            "See its chain"
          } else {
            "Raise the budget to {pesos(offer.price)} and see its chain"
          }
        </button>
      }
      <ul class="list">
        for machine in store.cafe.machines {
          <li class="fit"><Verdict name={machine.name} build={machine.build} part={part}/></li>
        }
      </ul>
    </div>
  </dialog.Sheet>
}

view Verdict(name: Str, build: Build, part: Part) {
  live tried = with_part(build, part)

  match fit(part, build) {
    :upgrade => {
      <div>{name}</div>
      <span class="badge success">"Upgrade"</span>
    }
    :upgrade_with_supply => {
      <div>{name}<small>{explain(:too_little_power, @tried)}</small></div>
      <span class="badge warning">"Needs a supply"</span>
    }
    :no_better => {
      <div>{name}</div>
      <span class="badge">"No better"</span>
    }
    :misfit(fault) => {
      <div>{name}<small>{explain(fault, @tried)}</small></div>
      <span class="badge danger">"Won't work"</span>
    }
  }
}
