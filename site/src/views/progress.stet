// The chessboard that fills up with the player's results.
import widgets/dialog { Dialog }
import ../game
import ../rules/board { square_name }
import ../rules/orders { orders_in_board, orders_in_quarter }
import ../rules/tally { Tally }
import ./archive_room { ArchiveButton }
import ./controls { ToTheRiceButton }
import ./ledger { Ledger }
import ./report { NewBoardButton }

pub view Progress() {
  live close = game.tallies.count(tally => tally.is_within_a_tenth())

  <aside class="progress" aria-label="Your board">
    <h2>"Order {game.turn.position + 1} of {orders_in_board}"</h2>
    <Chessboard tallies={game.tallies} current={game.turn.position}/>
    if not game.tallies.is_empty() {
      <p class="score">"{@close} of {game.tallies.size} within a tenth"</p>
    }
    if game.reading is none {
      <p class="promise">
        "After {orders_in_quarter} orders, the clerk can begin to tell what you judge by."
      </p>
    } else if not game.is_complete {
      <button disabled={game.is_counting} on.click={game.open_report()}>"Early reading"</button>
    }
    if not game.tallies.is_empty() {
      <LedgerButton/>
      <NewBoardButton/>
    }
    <ArchiveButton/>
  </aside>
}

// Only a mouse can rest on a token to read its numbers, so this has them for keys and fingers.
view LedgerButton() {
  var is_open = false

  <button
    on.click={
      game.stop_rice()
      @is_open = true
    }
  >
    "The ledger"
  </button>
  if @is_open {
    <Dialog class="ledger-dialog" aria-label="Your orders so far" on.close={@is_open = false}>
      <h2>"Your orders so far"</h2>
      <p>
        "{game.tallies.size.with_noun("order", "orders")} in all. Scroll for any that don’t fit."
      </p>
      <Ledger tallies={game.tallies}/>
      <footer><ToTheRiceButton on.close={@is_open = false}/></footer>
    </Dialog>
  }
}

// As in chess, a1 is dark and at the bottom left.
pub view Chessboard(tallies: [Tally], current: Int? = none) {
  <div class="chessboard" role="group" aria-label="Results, square by square">
    for rank in reverse 0..8 {
      for file in 0..8 {
        position = rank * 8 + file
        <div class.pale={(rank + file) % 2 == 1} class.current={current == position}>
          if tallies.get(position) is some(tally) { <Token tally={tally} position={position}/> }
        </div>
      }
    }
  </div>
  <ul class="legend">
    <li><span class="token short fair"></span>"too few"</li>
    <li><span class="token over fair"></span>"too many"</li>
    <li><span class="token close"></span>"within a tenth"</li>
    <li><span class="token exact"></span>"exact"</li>
  </ul>
}

view Token(tally: Tally, position: Int) {
  live label = "{square_name(position)}: {tally.poured} for {tally.order.asked()}"

  <span
    class="token {tally.grade().name}"
    class.short={tally.surplus() < 0 and not tally.is_within_a_tenth()}
    class.over={tally.surplus() > 0 and not tally.is_within_a_tenth()}
    role="img"
    aria-label={@label}
    title={@label}
  ></span>
}
