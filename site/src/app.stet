import ./theater { Theater }

view Page() {
  <main class="house dark">
    <header><h1>"A Dress for Every Seat"</h1></header>
    <Theater/>
  </main>
}
