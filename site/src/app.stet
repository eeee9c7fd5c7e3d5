import ./board { Board }

view Page() {
  <main class="game">
    <div class="stage"><Board/></div>
  </main>
}
