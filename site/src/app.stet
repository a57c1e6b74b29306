import ./controls { Controls }

view Page() {
  <div class="page">
    <header class="masthead">
      <h1>"Bottles Over the Cattle Grid"</h1>
    </header>
    <main class="board">
      <div class="column"><Controls/></div>
    </main>
  </div>
}
