import ./game
import ./views/counter { Counter }
import ./words

view Page() {
  <div class="app dark">
    <header class="masthead"><h1>"Pour Me Two Hundred"</h1></header>
    <main class="desk">
      <div class="speech" role="status">
        <h2>{words.demand(game.round.order)}</h2>
        <p>{words.caution(game.round.order)}</p>
      </div>
      <Counter/>
    </main>
  </div>
}
