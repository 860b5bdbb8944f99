import ./stage { Stage }

view Page() {
  <main class="dark">
    <div class="screen">
      <header><h1>"Down on the Blocks"</h1></header>
      <Stage/>
    </div>
  </main>
}
