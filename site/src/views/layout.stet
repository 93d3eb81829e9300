import icons { Icon }
import widgets/tooltips

pub view Layout(children: view()) {
  <div class="shell">
    <header>
      <a class="brand" href="/"><Icon name={icons.route}/>"Hand-Me-Downs"</a>
    </header>
    <main class="flow">children()</main>
    <tooltips.Tooltips/>
  </div>
}
