// A sheet with the house's letterhead. It's shown as it will be printed, and starts a new page.
import icons { Icon }
import ../desk

pub view Paper(title: Str, subtitle: Str, children: view()) {
  <article class="paper">
    <header>
      <svg viewBox="0 0 22 31" aria-hidden="true">
        <path d="M1 30V16C1 8 8 8 11 1c3 7 10 7 10 15v14zM6 30V17c0-4 3.5-4.5 5-8 1.5 3.5 5 4 5 8v13"/>
      </svg>
      <div class="house">
        <strong>{desk.book.house.name}</strong><p class="address">{desk.book.house.address}</p>
      </div>
      <div class="heading"><h2>{title}</h2><p>{subtitle}</p></div>
    </header>
    children()
  </article>
}

pub view PrintButton() {
  <button class="primary" on.click={Window.print()}><Icon name={icons.printer}/>"Print"</button>
}
