// The words and marks that every screen uses for money, parts and games.
import icons { Icon }
import markup
import unicode
import ../rules/game { Game }
import ../rules/parts { Kind, Part }

pub fn pesos(amount: Int) -> Text { "₱{amount.with_commas()}" }

pub table icon_of(kind: Kind) -> icons.Drawing {
  :processor => icons.cpu
  :card      => icons.gpu
  :memory    => icons.memory_stick
  :supply    => icons.zap
}

pub view PartName(part: Part) {
  <span class="part kind-{part.kind().name}">
    <Icon name={icon_of(part.kind())}/>{part.label()}
  </span>
}

// A line may break between two names, and only inside one that's too long for a line of its own.
pub view Names(names: List<Text>, separator: Str) {
  for at, name in names key at {
    if at > 0 { " " }
    <span class="name">"{name}{if at + 1 < names.size { separator } else { "" }}"</span>
  }
}

// Steps of this size round the color wheel keep games that were added together far apart.
pub fn hue_of(game: Game) -> Int { game.id % 360 * 155 % 360 }

pub fn initials_of(game: Game) -> Text {
  var initials = ""
  for word in game.name.words() {
    if initials.char_count() == 2 { break }
    for letter in word.chars {
      initials.push_char(letter)
      break
    }
  }

  unicode.upper(initials)
}

pub view GameName(game: Game) {
  <span class="game">
    <span
      class="cover"
      aria-hidden="true"
      data-initials={markup.attribute_text(initials_of(game))}
      style.background-color="hsl({hue_of(game)} 85% 72%)"
    ></span>
    {game.name}
  </span>
}

pub view IconButton(icon: icons.Drawing, label: Str, ...button) {
  <button class="ghost icon" aria-label={label} data-tip={label} ...><Icon name={icon}/></button>
}
