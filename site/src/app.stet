import ./timeline { Timeline }

view Page() {
  <div class="page light">
    <main class="board"><Timeline/></main>
  </div>
}
