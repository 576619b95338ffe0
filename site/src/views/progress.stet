// The panel beside the counter: how far the board has come, and the buttons that lead away from it.
import widgets/dialog { Dialog }
import ../game
import ../rules/orders { orders_in_board, orders_in_quarter }
import ../rules/tally { count_within_a_tenth }
import ./chessboard { Chessboard }
import ./controls { ArchiveButton, ToTheRiceButton }
import ./ledger { Ledger }
import ./new_board { NewBoardButton }

pub view Progress() {
  live close = count_within_a_tenth(game.tallies)

  <aside class="progress" aria-label="Your board">
    <h2>"Order {game.turn.position + 1} of {orders_in_board}"</h2>
    <Chessboard tallies={game.tallies} current={game.turn.position}/>
    if not game.tallies.is_empty() {
      <p class="score">"{@close} of {game.tallies.size} within a tenth"</p>
    }
    if game.reading is none {
      <p class="promise">
        "After {orders_in_quarter} orders, the clerk can begin to tell what you judge by."
      </p>
    } else if not game.is_complete {
      <button disabled={game.is_counting} on.click={game.open_report()}>"Early reading"</button>
    }
    if not game.tallies.is_empty() {
      <LedgerButton/>
      <NewBoardButton/>
    }
    <ArchiveButton/>
  </aside>
}

// Only a mouse can rest on a token to read its numbers, so this has them for keys and fingers.
view LedgerButton() {
  var is_open = false

  <button
    on.click={
      game.stop_rice()
      @is_open = true
    }
  >
    "The ledger"
  </button>
  if @is_open {
    <Dialog class="ledger-dialog" aria-label="Your orders so far" on.close={@is_open = false}>
      <h2>"Your orders so far"</h2>
      <p>
        "{game.tallies.size.with_noun("order", "orders")} in all. Scroll for any that don’t fit."
      </p>
      <Ledger tallies={game.tallies}/>
      <footer><ToTheRiceButton on.close={@is_open = false}/></footer>
    </Dialog>
  }
}
