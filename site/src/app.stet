import ./game
import ./views/controls { Controls, key_down, key_up }
import ./views/counter { Counter }
import ./words

view Page() {
  <div class="app dark" on.keydown={key_down(event)} on.keyup={key_up(event)}>
    <header class="masthead"><h1>"Pour Me Two Hundred"</h1></header>
    <main class="desk">
      <div class="speech" role="status">
        if game.tally is some(tally) {
          <h2>"You poured {tally.poured}."</h2>
        } else {
          <h2>{words.demand(game.round.order)}</h2>
          <p>{words.caution(game.round.order)}</p>
        }
      </div>
      <Counter/>
      <Controls/>
    </main>
  </div>
}
