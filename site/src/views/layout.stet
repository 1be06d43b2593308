// What goes round every screen.
import router
import widgets/toasts
import widgets/tooltips

pub view Layout(children: view()) {
  <div class="shell">
    <header>
      <a class="brand" href="/">
        <span class="logo" aria-hidden="true">"ő"</span>"Coverage Register"
      </a>
      <nav>
        <a href="/" aria-current={if router.segments().is_empty() { "page" }}>
          "Families"
        </a>
      </nav>
    </header>
    <main class="flow">children()</main>
    <toasts.ToastList/>
    <tooltips.Tooltips/>
  </div>
}

pub view NotFound(what: Str) {
  <title>"Not found"</title>
  <div class="empty">
    <h1>"There's no such {what}"</h1>
    <p>"It may have been deleted, or be in another browser's register."</p>
    <a class="button" href="/">"See all families"</a>
  </div>
}
