// Each screen gives its own address, so importing it is enough.
import calls { CallError }
import widgets/dialog
import ./rules/loss { has_nothing_to_lose }
import ./store
import ./views/catalog
import ./views/computers
import ./views/games
import ./views/layout { Layout }
import ./views/upgrades

// No screen replaces the cafe unasked, unless there's nothing to lose.
claim before store.replace_cafe(lost, replacement) {
  has_nothing_to_lose(lost, replacement) or dialog.confirm returned true
}

view NotFound(error: CallError) at else in Layout {
  <div class="empty">
    <h1>{error.message}</h1>
    <a href="/">"See the upgrades"</a>
  </div>
}
