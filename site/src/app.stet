// Each screen gives its own address, so importing it is enough.
import calls { CallError }
import ./views/catalog
import ./views/computers
import ./views/games
import ./views/layout { Layout }
import ./views/upgrades

view NotFound(error: CallError) at else in Layout {
  <div class="empty">
    <h1>{error.message}</h1>
    <a href="/">"See the upgrades"</a>
  </div>
}
