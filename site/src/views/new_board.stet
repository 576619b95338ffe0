// The two ways to start a new board, and the question that's asked before the table is swept.
import widgets/dialog
import ../archiving
import ../game
import ../rules/archive { Entry, Standing }
import ../saving
import ../scrolling

pub view NewBoardButton(is_primary: Bool = false) {
  <button class.primary={is_primary} on.click={await ask_to_start_over(none)}>"New board"</button>
}

pub view PourAgainButton(entry: Entry) {
  <button on.click={await ask_to_start_over(entry)}>"Pour these orders again"</button>
}

// `chosen` is the board whose orders are to be poured again, if there is one.
fn ask_to_start_over(chosen: read Entry?) {
  game.stop_rice()
  shown = saving.board
  standing = archiving.offer_before_sweep(shown)
  question = question_for(chosen, standing)
  if await dialog.confirm(
    "Start a new board?",
    question.detail,
    accept: question.accept,
    is_destructive: true,
  ) {
    game.start_over(shown, standing is :kept(_), chosen?.board)
    scrolling.show_top()
  }
}

pub data Question { detail: Text, accept: Text }

// Over an archived board's report, "this one" and "the board" would seem to mean that board.
fn question_for(chosen: read Entry?, standing: Standing) -> Question {
  claim if chosen is some(entry) {
    result.detail.starts_with("You’ll pour board {entry.number}’s")
  }

  entry = chosen
    else return Question { detail: "This one {fate(standing)}.", accept: "Sweep the board" }
  Question {
    detail: "You’ll pour board {entry.number}’s orders again. The board on the table {fate(standing)}.",
    accept: "Sweep the table",
  }
}

fn fate(standing: Standing) -> Text {
  match standing {
    :kept(entry) => "is kept in the archive, as board {entry.number}"
    :unfinished => "isn’t finished, so it will be lost"
    :struck => "has been struck out of the archive, so it will be lost"
    :missing => "couldn’t be stored in the archive, so it will be lost"
  }
}
