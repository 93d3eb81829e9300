// The room, with a cable for each trip that a part makes.
import icons { Icon }
import unicode
import ../rules/parts { Kind, Part }
import ../rules/step { Step, seats_opened_by, steps_of }
import ../rules/story { Place, Story }
import ./floor_layout { Floor, Point, spot_height, spot_width }
import ./monitor { Monitor }

// With the shop and the shelf, this many desks fill three rows of a wide window.
const max_desks_in_full = 13

type Spot = shop | desk(Size) | shelf

fn spot_of(place: Place, story: Story) -> Spot {
  match place {
    :shop => :shop
    :refit(at) => :desk(story.refits[at].change.seat)
    :shelf => :shelf
  }
}

// A large room only has spots for the desks that are opened. Those follow the steps, with the shop
// between the trades and the chain, which keeps the cables short.
fn spots_in(story: Story, steps: [Step]) -> List<Spot> {
  var spots = List.filled_by(story.before.machines.size, seat => Spot.desk(seat)), shop = 0
  if spots.size > max_desks_in_full {
    spots = seats_opened_by(steps).map(seat => Spot.desk(seat))
    shop = seats_opened_by(steps.filter(step => step.is_trade())).size
  }

  spots.insert(shop, :shop)
  spots + [:shelf]
}

// One part's way from one spot to another.
data Wire { part: Part, from: Spot, to: Spot, is_trade: Bool = false }

fn wires_of(story: Story) -> List<Wire> {
  var wires = List<Wire>()
  for trade in story.trades {
    (first, second) = (Spot.desk(trade.first.seat), Spot.desk(trade.second.seat))
    for part in trade.first.parts_out() {
      wires.push(Wire { part, from: first, to: second, is_trade: true })
    }

    for part in trade.second.parts_out() {
      wires.push(Wire { part, from: second, to: first, is_trade: true })
    }
  }

  wires + story.trips.map(trip => Wire {
    part: trip.part,
    from: spot_of(trip.from, story),
    to: spot_of(trip.to, story),
  })
}

fn range_of(steps: [Step]) -> Text {
  (first, last) = (steps[0].number, steps[steps.size - 1].number)
  if first == last { "step {first}" } else { "steps {first}–{last}" }
}

fn is_window_narrow() -> Bool { Window.size().0 < 640 }

// Where many desks are opened, they're drawn smaller. An even number keeps a trade's two in a row.
table columns_for(is_narrow: Bool, is_crowded: Bool) -> Int {
  true  | false => 3
  true  | true  => 4
  false | false => 5
  false | true  => 8
}

fn position(spot: Spot, spots: [Spot]) -> Int { spots.find(spot) else panic("it has no spot") }

pub view FloorPlan(story: Story) {
  var is_narrow = is_window_narrow()
  live steps = steps_of(story)
  live spots = spots_in(story, @steps)
  live wires = wires_of(story)
  live floor = Floor(
    @spots.size,
    columns_for(@is_narrow, @spots.size > max_desks_in_full + 2),
    @wires.map(wire => (position(wire.from, @spots), position(wire.to, @spots))),
  )

  live cables = @floor.cables()

  task follow_window {
    loop {
      await Window.wait_for(["resize"])
      @is_narrow = is_window_narrow()
    }
  }

  <figure class="floor dark">
    <svg
      viewBox="0 0 {@floor.width()} {@floor.height()}"
      role="img"
      aria-label="The room, with the swaps that are listed below"
    >
      for at, spot in @spots key at {
        corner = @floor.corner(at)
        is_used = @wires.any(wire => wire.from == spot or wire.to == spot)
        match spot {
          :shop => <Landmark at={corner} name="Shop" icon={icons.store} is_used={is_used}/>
          :shelf => <Landmark at={corner} name="Shelf" icon={icons.archive} is_used={is_used}/>
          :desk(seat) => <Desk
            at={corner}
            seat={seat}
            steps={@steps.filter(step => step.opens(seat))}
            arrivals={@wires.filter(wire => wire.to == spot)}
            story={story}
          />
        }
      }
      for at, wire in @wires key at {
        <Cable key={wire.part.label()} wire={wire} points={@cables[at]}/>
      }
    </svg>
    if @spots.size < story.before.machines.size + 2 {
      <ul class="untouched" aria-label="Computers that aren't opened">
        for seat, machine in story.before.machines if not @spots.has(:desk(seat)) {
          <li class="desk">
            <svg viewBox="0 0 104 56" aria-hidden="true">
              <Monitor games={story.before.games} build={machine.build} before={machine.build}/>
            </svg>
            <span>{machine.name}</span>
          </li>
        }
      </ul>
    }
    <figcaption>
      trades = @steps.filter(step => step.is_trade())
      chain = @steps.filter(step => not step.is_trade())
      if not trades.is_empty() {
        <span class="key trade-steps">"Trades, dotted: {range_of(trades)}"</span>
        if not chain.is_empty() {
          <span class="key chain-steps">"Chain: {range_of(chain)}"</span>
        }
      }
      for kind in Kind.all if @wires.any(wire => wire.part.kind() == kind) {
        <span class="key kind-{kind.name}">{kind.label}</span>
      }
      <span class="key new-game">"Newly runs"</span>
    </figcaption>
  </figure>
}

view Landmark(at: Point, name: Str, icon: icons.Drawing, is_used: Bool) {
  <g class="spot landmark" class.used={is_used} transform="translate({at.x} {at.y})">
    <rect width={spot_width} height={spot_height} rx="12"/>
    <g transform="translate(44 24)"><Icon name={icon} width="44" height="44"/></g>
    <text class="name" x={spot_width / 2} y="92">{name}</text>
  </g>
}

// `steps` are those that open this computer.
view Desk(at: Point, seat: Size, steps: List<Step>, arrivals: List<Wire>, story: Story) {
  // The label is the chain's part, or else the last trade's. It's only a supply if that's all.
  live gets = (
    arrivals.filter(it => not it.is_trade) + arrivals.filter(it => it.is_trade).reversed()
  ).min_by(it => it.part is :supply(_))?.part

  before = story.before.machines.get(seat) else return

  <g class="spot desk" class.used={not steps.is_empty()} transform="translate({at.x} {at.y})">
    <rect width={spot_width} height={spot_height} rx="12"/>
    <text class="name" x={spot_width / 2} y="20">{unicode.truncate(before.name, 12)}</text>
    <g transform="translate(14 28)">
      <Monitor
        games={story.before.games}
        build={story.after.machines[seat].build}
        before={before.build}
      />
    </g>
    if @gets is some(part) {
      <text class="gets kind-{part.kind().name}" x={spot_width / 2} y="107">{part.label()}</text>
    }
    for i, step in steps key i {
      is_trade = step.is_trade()
      <g class="step" class.trade={is_trade} transform="translate(-9 {i * 24 - 7})">
        <rect width="22" height="22" rx={if is_trade { 4 } else { 11 }}/>
        <text x="11" y="15.5">"{step.number}"</text>
      </g>
    }
  </g>
}

view Cable(wire: Wire, points: List<Point>) {
  live corners = points.map(point => "{point.x},{point.y}").join(" ")

  [.., bend, tip] = points else return
  degrees = if bend.x < tip.x {
    0
  } else if bend.y < tip.y {
    90
  } else if bend.x > tip.x {
    180
  } else {
    270
  }

  <g
    class="cable kind-{wire.part.kind().name}"
    class.traded={wire.is_trade}
    class.leftover={wire.to == :shelf}
    data-tip={wire.part.label()}
  >
    <polyline class="wire" points={@corners}/>
    <polyline class="pulse" points={@corners}/>
    <path d="M2 0l-11 -6.5v13z" transform="translate({tip.x} {tip.y}) rotate({degrees})"/>
  </g>
}
