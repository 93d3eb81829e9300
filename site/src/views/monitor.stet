// A computer's screen, with a tile for each game that lights up if the computer runs it.
import ../rules/build { Build }
import ../rules/game { Game }
import ./common { hue_of, initials_of }

// This is the part of the screen that the tiles share.
const width = 96.0
const height = 48.0

// It's drawn 104 units wide and 64 high. The games that `before` couldn't run are marked as new.
pub view Monitor(games: List<Game>, build: Build, before: Build) {
  live columns = max(1, F64(games.size).sqrt().ceil().to_int_clamped(0, games.size))
  live tile_width = width / F64(@columns)
  live tile_height = height / F64(max(1, games.size.ceil_div(@columns)))

  <g>
    <path class="stand" d="M46 56h12v5h12v3H34v-3h12z"/>
    <rect class="screen" width="104" height="56" rx="5"/>
    for at, game in games {
      runs = game.needs.are_met_by(build)
      x = 4.0 + F64(at % @columns) * @tile_width
      y = 4.0 + F64(at / @columns) * @tile_height
      <g
        class="tile"
        class.lit={runs}
        class.new={runs and not game.needs.are_met_by(before)}
        transform="translate({x} {y})"
      >
        <rect
          x="1.5"
          y="1.5"
          width={max(0.5, @tile_width - 3.0)}
          height={max(0.5, @tile_height - 3.0)}
          rx="3"
          fill="hsl({hue_of(game)} 85% 72%)"
        />
        if runs and @columns <= 4 {
          <text x={@tile_width / 2.0} y={@tile_height / 2.0}>{initials_of(game)}</text>
        }
      </g>
    }
  </g>
}
