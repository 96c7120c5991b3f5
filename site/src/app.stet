import ./stage { Stage }

view Page() {
  <main class="studio dark">
    <header>
      <h1>"Wobbling a Steel Sheet"</h1>
      <p>"There’s a whole storm in this piece of an oil drum."</p>
    </header>
    <Stage/>
  </main>
}
