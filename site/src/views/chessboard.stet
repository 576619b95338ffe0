// The chessboard that fills up with the player's results.
import ../rules/board { square_name }
import ../rules/tally { Tally }

// As in chess, a1 is dark and at the bottom left.
pub view Chessboard(tallies: [Tally], current: Int? = none) {
  <div class="chessboard" role="group" aria-label="Results, square by square">
    for rank in reverse 0..8 {
      for file in 0..8 {
        position = rank * 8 + file
        <div class.pale={(rank + file) % 2 == 1} class.current={current == position}>
          if tallies.get(position) is some(tally) { <Token tally={tally} position={position}/> }
        </div>
      }
    }
  </div>
  <ul class="legend">
    <li><span class="token short fair"></span>"too few"</li>
    <li><span class="token over fair"></span>"too many"</li>
    <li><span class="token close"></span>"within a tenth"</li>
    <li><span class="token exact"></span>"exact"</li>
  </ul>
}

view Token(tally: Tally, position: Int) {
  live label = "{square_name(position)}: {tally.poured} for {tally.order.asked()}"

  <span
    class="token {tally.grade().name}"
    class.short={tally.surplus() < 0 and not tally.is_within_a_tenth()}
    class.over={tally.surplus() > 0 and not tally.is_within_a_tenth()}
    role="img"
    aria-label={@label}
    title={@label}
  ></span>
}
