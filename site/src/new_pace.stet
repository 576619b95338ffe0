// Once the jar or the square has been run empty, the next press gets a new pace. A round sees to
// that by itself. But an order always begins at the same pace, so a reload or another tab would
// bring back the one that was given away. To stop that, this keeps a note of the latest order that
// was run empty.
import random
import storage
import ./rules/board { Turn }
import ./rules/round { Round }

var notes_heard = 0
live note = storage.slot("emptied", "", shows_notice: false, on.outside_change: @notes_heard += 1)

fn is_noted(turn: Turn) -> Bool { @note.value == turn.name() }

fn write_note(turn: Turn) {
  if not is_noted(turn) { @note.set(turn.name()) }
}

// An empty square for the order, at its first pace unless that has been given away.
pub fn round_for(turn: Turn) -> Round {
  var round = turn.round()
  if is_noted(turn) {
    round.draw_paces_from(random.new(Random.below(1_000_000_000)))
  }

  round
}

// Notes the order that's being poured when it runs empty here, and says when it has in another tab.
pub helper watch(turn: Turn, has_run_empty: Bool, on.emptied_elsewhere) {
  task tell_other_tabs {
    run while has_run_empty

    write_note(turn)
  }

  task hear_other_tabs {
    run while @notes_heard > 0
    restart on @notes_heard

    if is_noted(turn) { on.emptied_elsewhere() }
  }
}
