// A player's progress through the 64 orders.
import json { Json }
import random
import ./orders { deal, orders_in_board }
import ./round { Round }
import ./tally { Count, Tally }

// Which board this is, whatever has been poured on it. `seed` deals the orders. A board that
// repeats another's has that seed too, and `repeat_seed` tells it apart, even if their tallies are
// the same.
pub data BoardId { seed: Int, repeat_seed: Int? = none }

// An order that's repeated gets a new pace, or its time could be learned from the last board.
fn BoardId.pace_seed(self) -> Int { @repeat_seed else @seed }

// The pace at which each order begins. One that's run empty goes on at others, which aren't kept.
pub fn BoardId.first_paces(self) -> List<F64> {
  claim result.size == orders_in_board

  List.filled_by(orders_in_board, position => Turn { board: self, position }.round().pace())
}

// One order of one board.
pub data Turn { board: BoardId, position: Int } where 0 <= position < orders_in_board

pub fn Turn.name(self) -> Text { "{@board.seed}/{@board.pace_seed()}/{@position}" }

// An empty square for the order, at its first pace.
pub fn Turn.round(self) -> Round {
  claim result.order == deal(@board.seed)[@position]

  Round(deal(@board.seed)[@position], random.stream(@board.pace_seed(), @position + 1))
}

// A save has the parts of the id beside the tallies, so they're fields here. `seed` says only which
// orders a board has. To tell boards apart, use `id`.
pub type Board {
  pub readonly seed: Int,
  repeat_seed: Int? = none,
  pub readonly poured: List<Count> = [],
}
  claim @poured.size <= orders_in_board

  // No method changes a tally or takes one back, even one that's added later.
  claim every method {
    @seed == old @seed and @repeat_seed == old @repeat_seed and @poured.starts_with(old @poured)
  }

pub Board is Json

pub fn Board.id(self) -> BoardId {
  claim result.seed == @seed and result.repeat_seed == @repeat_seed

  BoardId { seed: @seed, repeat_seed: @repeat_seed }
}

pub fn Board.new(seed: Int) -> Board { Board { seed } }

// An empty board with the same orders.
pub fn Board.repeated(self, repeat_seed: Int) -> Board {
  claim result.poured.is_empty() and deal(result.seed) == deal(@seed)
  claim result.repeat_seed == repeat_seed

  Board { seed: @seed, repeat_seed }
}

pub fn Board.is_complete(self) -> Bool { @poured.size == orders_in_board }

// The order to pour next, or the last one if the board is complete.
pub fn Board.turn(self) -> Turn {
  Turn { board: @id(), position: min(@poured.size, orders_in_board - 1) }
}

// Returns false if this isn't the order that's due, as when another tab has poured it already.
pub fn Board.record(edit self, turn: Turn, count: Count) -> Bool {
  claim result == (turn.board == old @id() and turn.position == old @poured.size)

  // A tally goes under its own order, and no earlier one is ever changed.
  claim if result {
    @poured == old @poured + [count] and @poured[turn.position] == count
  }

  claim if not result { @poured == old @poured }

  if @is_complete() or turn != @turn() { return false }
  @poured.push(count)
  true
}

// Returns false if the board isn't the one that the player was shown, as when another tab has
// played on. It's not a method, since it's the one thing that may take tallies away.
pub fn sweep(edit board: Board, shown: Board, fresh: Board) -> Bool {
  claim result == (old board == shown)
  claim board == if result { fresh } else { old board }

  if board != shown { return false }
  board = fresh
  true
}

pub fn Board.tallies(self) -> List<Tally> {
  claim result.size == @poured.size
  claim every i, tally in result { tally.poured == @poured[i] and tally.order == deal(@seed)[i] }

  orders = deal(@seed)
  List.filled_by(@poured.size, i => Tally { order: orders[i], poured: @poured[i] })
}

// A square's name in chess, from a1 to h8.
pub fn square_name(position: Int) -> Text { "{Char("abcdefgh"[position % 8])}{position / 8 + 1}" }

expect [0, 7, 8, 63].map(square_name) == ["a1", "h1", "a2", "h8"]
