import ./board { Board }

view Page() {
  <main class="game dark">
    <h1>"The Dragon’s Sliding Hoard"</h1>
    <div class="stage"><Board/></div>
  </main>
}
