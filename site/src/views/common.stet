// The words and marks that every screen uses for money, parts and games.
import icons { Icon }
import ../rules/parts { Kind, Part }

pub fn pesos(amount: Int) -> Text { "₱{amount.with_commas()}" }

pub table icon_of(kind: Kind) -> icons.Drawing {
  :processor => icons.cpu
  :card      => icons.gpu
  :memory    => icons.memory_stick
  :supply    => icons.zap
}

pub view PartName(part: Part) {
  <span class="part kind-{part.kind().name}">
    <Icon name={icon_of(part.kind())}/>{part.label()}
  </span>
}
