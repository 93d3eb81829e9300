// The room, with a cable for each trip that a part makes. The shop comes first and the shelf last.
import icons { Icon }
import unicode
import ../rules/parts { Kind, Part }
import ../rules/story { Place, Story }
import ./floor_layout { Floor, Point, spot_height, spot_width }
import ./monitor { Monitor }

fn spot_of(place: Place, story: Story) -> Int {
  match place {
    :shop => 0
    :step(at) => story.steps[at].seat + 1
    :shelf => story.before.machines.size + 1
  }
}

// One part's way from one spot to another.
data Wire { part: Part, from: Int, to: Int, is_trade: Bool = false, is_leftover: Bool = false }

fn wires_of(story: Story) -> List<Wire> {
  var wires = List<Wire>()
  for trade in story.trades {
    (first, second) = (trade.first.seat + 1, trade.second.seat + 1)
    for part in trade.first.gives {
      wires.push(Wire { part, from: first, to: second, is_trade: true })
    }

    for part in trade.second.gives {
      wires.push(Wire { part, from: second, to: first, is_trade: true })
    }
  }

  wires + story.trips.map(trip => Wire {
    part: trip.part,
    from: spot_of(trip.from, story),
    to: spot_of(trip.to, story),
    is_leftover: trip.to == :shelf,
  })
}

// Returns the numbers of the trades and the jobs that open a machine.
fn numbers_for(seat: Size, story: Story) -> List<Int> {
  var numbers = List<Int>()
  for at, trade in story.trades {
    if trade.first.seat == seat or trade.second.seat == seat { numbers.push(at + 1) }
  }

  for at, job in story.jobs() {
    if job.any(step => story.steps[step].seat == seat) { numbers.push(story.trades.size + at + 1) }
  }

  numbers
}

fn steps_from(first: Int, count: Int) -> Text {
  if count == 1 { "step {first}" } else { "steps {first}–{first + count - 1}" }
}

fn columns_that_fit() -> Int {
  if Window.size().0 < 640 { 3 } else { 5 }
}

pub view FloorPlan(story: Story) {
  var columns = columns_that_fit()
  live floor = Floor { spots: story.before.machines.size + 2, columns: @columns }
  live wires = wires_of(story)
  live cables = @floor.cables(@wires.map(wire => (wire.from, wire.to)))

  task follow_window {
    loop {
      await Window.wait_for(["resize"])
      @columns = columns_that_fit()
    }
  }

  <figure class="floor dark">
    <svg
      viewBox="0 0 {@floor.width()} {@floor.height()}"
      role="img"
      aria-label="The room, with the swaps that are listed below"
    >
      <Landmark
        at={@floor.corner(0)}
        name="Shop"
        icon={icons.store}
        is_used={not story.departures(:shop).is_empty()}
      />
      for seat in 0..story.before.machines.size {
        <Desk
          at={@floor.corner(seat + 1)}
          seat={seat}
          arrivals={@wires.filter(wire => wire.to == seat + 1)}
          story={story}
        />
      }
      <Landmark
        at={@floor.corner(@floor.spots - 1)}
        name="Shelf"
        icon={icons.archive}
        is_used={story.trips.any(trip => trip.from == :shelf or trip.to == :shelf)}
      />
      for at, wire in @wires key at {
        <Cable key={wire.part.label()} wire={wire} points={@cables[at]}/>
      }
    </svg>
    <figcaption>
      if not story.trades.is_empty() {
        <span class="key trade-steps">"Trades, dotted: {steps_from(1, story.trades.size)}"</span>
        if not story.steps.is_empty() {
          <span class="key chain-steps">
            "Chain: {steps_from(story.trades.size + 1, story.jobs().size)}"
          </span>
        }
      }
      for kind in Kind.all if @wires.any(wire => wire.part.kind() == kind) {
        <span class="key kind-{kind.name}">{kind.label}</span>
      }
      <span class="key new-game">"Newly runs"</span>
    </figcaption>
  </figure>
}

view Landmark(at: Point, name: Str, icon: icons.Drawing, is_used: Bool) {
  <g class="spot landmark" class.used={is_used} transform="translate({at.x} {at.y})">
    <rect width={spot_width} height={spot_height} rx="12"/>
    <g transform="translate(44 24)"><Icon name={icon} width="44" height="44"/></g>
    <text class="name" x={spot_width / 2} y="92">{name}</text>
  </g>
}

view Desk(at: Point, seat: Size, arrivals: List<Wire>, story: Story) {
  live numbers = numbers_for(seat, story)

  // The label is the chain's part, or else the last trade's. It's only a supply if that's all.
  live gets = (
    arrivals.filter(it => not it.is_trade) + arrivals.filter(it => it.is_trade).reversed()
  ).min_by(it => it.part is :supply(_))?.part

  before = story.before.machines.get(seat) else return

  <g class="spot desk" class.used={not @numbers.is_empty()} transform="translate({at.x} {at.y})">
    <rect width={spot_width} height={spot_height} rx="12"/>
    <text class="name" x={spot_width / 2} y="20">{unicode.truncate(before.name, 12)}</text>
    <g transform="translate(14 28)">
      <Monitor
        games={story.before.games}
        build={story.after.machines[seat].build}
        before={before.build}
      />
    </g>
    if @gets is some(part) {
      <text class="gets kind-{part.kind().name}" x={spot_width / 2} y="107">{part.label()}</text>
    }
    for i, number in @numbers key i {
      is_trade = number <= story.trades.size
      <g class="step" class.trade={is_trade} transform="translate(-9 {i * 24 - 7})">
        <rect width="22" height="22" rx={if is_trade { 4 } else { 11 }}/>
        <text x="11" y="15.5">"{number}"</text>
      </g>
    }
  </g>
}

view Cable(wire: Wire, points: List<Point>) {
  live corners = points.map(point => "{point.x},{point.y}").join(" ")

  [.., bend, tip] = points else return
  degrees = if bend.x < tip.x {
    0
  } else if bend.y < tip.y {
    90
  } else if bend.x > tip.x {
    180
  } else {
    270
  }

  <g
    class="cable kind-{wire.part.kind().name}"
    class.traded={wire.is_trade}
    class.leftover={wire.is_leftover}
    data-tip={wire.part.label()}
  >
    <polyline class="wire" points={@corners}/>
    <polyline class="pulse" points={@corners}/>
    <path d="M2 0l-11 -6.5v13z" transform="translate({tip.x} {tip.y}) rotate({degrees})"/>
  </g>
}
