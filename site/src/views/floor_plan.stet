// The room, with a cable for each trip that a part makes. The shop comes first and the shelf last.
import icons { Icon }
import unicode
import ../rules/parts { Kind }
import ../rules/story { Place, Story, Trip }
import ./floor_layout { Floor, Point, spot_height, spot_width }
import ./monitor { Monitor }

fn spot_of(place: Place, story: Story) -> Int {
  match place {
    :shop => 0
    :step(at) => story.steps[at].seat + 1
    :shelf => story.before.machines.size + 1
  }
}

fn columns_that_fit() -> Int {
  if Window.size().0 < 640 { 3 } else { 5 }
}

pub view FloorPlan(story: Story) {
  var columns = columns_that_fit()
  live floor = Floor { spots: story.before.machines.size + 2, columns: @columns }
  live cables =
    @floor.cables(story.trips.map(trip => (spot_of(trip.from, story), spot_of(trip.to, story))))

  task follow_window {
    loop {
      await Window.wait_for(["resize"])
      @columns = columns_that_fit()
    }
  }

  <figure class="floor dark">
    <svg
      viewBox="0 0 {@floor.width()} {@floor.height()}"
      role="img"
      aria-label="The room, with the swaps that are listed below"
    >
      <Landmark
        at={@floor.corner(0)}
        name="Shop"
        icon={icons.store}
        is_used={not story.departures(:shop).is_empty()}
      />
      for seat in 0..story.before.machines.size {
        <Desk at={@floor.corner(seat + 1)} seat={seat} story={story}/>
      }
      <Landmark
        at={@floor.corner(@floor.spots - 1)}
        name="Shelf"
        icon={icons.archive}
        is_used={story.trips.any(trip => trip.from == :shelf or trip.to == :shelf)}
      />
      for at, trip in story.trips key at {
        <Cable key={trip.part.label()} trip={trip} points={@cables[at]}/>
      }
    </svg>
    <figcaption>
      for kind in Kind.all if story.trips.any(trip => trip.part.kind() == kind) {
        <span class="key kind-{kind.name}">{kind.label}</span>
      }
      <span class="key new-game">"Newly runs"</span>
    </figcaption>
  </figure>
}

view Landmark(at: Point, name: Str, icon: icons.Drawing, is_used: Bool) {
  <g class="spot landmark" class.used={is_used} transform="translate({at.x} {at.y})">
    <rect width={spot_width} height={spot_height} rx="12"/>
    <g transform="translate(44 24)"><Icon name={icon} width="44" height="44"/></g>
    <text class="name" x={spot_width / 2} y="92">{name}</text>
  </g>
}

view Desk(at: Point, seat: Int, story: Story) {
  live arrivals = story.trips.filter(trip => spot_of(trip.to, story) == seat + 1)

  before = story.before.machines.get(seat) else return

  <g class="spot desk" class.used={not @arrivals.is_empty()} transform="translate({at.x} {at.y})">
    <rect width={spot_width} height={spot_height} rx="12"/>
    <text class="name" x={spot_width / 2} y="20">{unicode.truncate(before.name, 12)}</text>
    <g transform="translate(14 28)">
      <Monitor
        games={story.before.games}
        build={story.after.machines[seat].build}
        before={before.build}
      />
    </g>
    if @arrivals.first_where(it => it.part is not :supply(_)) is some(trip) {
      <text class="gets kind-{trip.part.kind().name}" x={spot_width / 2} y="107">
        {trip.part.label()}
      </text>
    }
    if story.steps.find_where(step => step.seat == seat) is some(step) {
      <g class="step"><circle cx="4" cy="4" r="11"/><text x="4" y="8.5">"{step + 1}"</text></g>
    }
  </g>
}

view Cable(trip: Trip, points: List<Point>) {
  live corners = points.map(point => "{point.x},{point.y}").join(" ")

  [.., bend, tip] = points else return
  degrees = if bend.x < tip.x {
    0
  } else if bend.y < tip.y {
    90
  } else if bend.x > tip.x {
    180
  } else {
    270
  }

  <g
    class="cable kind-{trip.part.kind().name}"
    class.leftover={trip.to == :shelf}
    data-tip={trip.part.label()}
  >
    <polyline class="wire" points={@corners}/>
    <polyline class="pulse" points={@corners}/>
    <path d="M2 0l-11 -6.5v13z" transform="translate({tip.x} {tip.y}) rotate({degrees})"/>
  </g>
}
