import ./stage { Stage }

view Page() {
  <main class="light">
    <header><h1>"Shards for the Serpent"</h1></header>
    <Stage/>
  </main>
}
