// The frame around every screen.
import icons { Icon }
import router
import ../desk

pub view Layout(children: view()) {
  live section = router.segments().first() else "parties"

  <div class="shell">
    <header>
      <a class="brand" href="/"><img src="/window.svg" alt=""/>{desk.book.house.name}</a>
      <nav>
        <a href="/" aria-current={if @section == "parties" { "page" }}>
          <Icon name={icons.concierge_bell}/>"Front desk"
        </a>
      </nav>
    </header>
    <main class="flow">children()</main>
  </div>
}
