import icons { Icon }
import router
import widgets/dialog
import widgets/toasts
import widgets/tooltips
import ../store
import ./cafe_menu { CafeMenu }
import ./common { IconButton }

pub view Layout(children: view()) {
  <div class="shell">
    <header>
      <a class="brand" href="/"><Icon name={icons.route}/>"Hand-Me-Downs"</a>
      <nav>
        <Link to="/" icon={icons.trending_up} label="Upgrades"/>
        <Link to="/computers" icon={icons.monitor} label="Computers"/>
        <Link to="/games" icon={icons.gamepad_2} label="Games"/>
        <Link to="/catalog" icon={icons.store} label="Catalog"/>
      </nav>
      <div class="row">
        <IconButton
          icon={icons.undo_2}
          label="Undo"
          disabled={not store.can_undo}
          on.click={store.undo()}
        />
        <IconButton
          icon={icons.redo_2}
          label="Redo"
          disabled={not store.can_redo}
          on.click={store.redo()}
        />
        <CafeMenu/>
      </div>
    </header>
    <main class="flow">
      if store.is_unreadable {
        <p class="alert warning">"Your saved cafe couldn't be read, so this is the sample."</p>
      }
      children()
    </main>
    <dialog.ConfirmDialog/>
    <toasts.ToastList/>
    <tooltips.Tooltips/>
  </div>
}

view Link(to: Href, icon: icons.Drawing, label: Str) {
  <a href={to} aria-current={if "/{router.segments().join("/")}" == "{to}" { "page" }}>
    <Icon name={icon}/>{label}
  </a>
}
