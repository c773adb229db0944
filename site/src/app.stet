view Page() {
  <main class="flow"><h1>"Floors Waiting for Trades"</h1></main>
}
