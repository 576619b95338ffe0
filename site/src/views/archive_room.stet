// The clerk's archive: a list of the finished boards, and each one's report.
import fields
import locale
import extra/data_table
import widgets/dialog
import widgets/toasts
import ../findings
import ../game
import ../rules/archive { Entry }
import ../rules/history { Record }
import ../rules/look { Feature }
import ../rules/orders { orders_in_board }
import ../rules/tally { count_within_a_tenth }
import ../rules/verdict { verdict_on }
import ../scrolling
import ../shelf
import ./charts { TrendPlot }
import ./joint_verdict { JointVerdict }
import ./new_board { PourAgainButton }
import ./report { Report }

pub view ArchiveRoom() {
  var opened: Entry? = none

  // Each board is read once as the archive opens, and not again at each strike or change of screen.
  var read_already = Map.of(game.archived, entry => (entry, Record.of(entry)))
  live records = game.archived.map(entry => @read_already.get(entry) else Record.of(entry))

  task start_at_top {
    restart on @opened

    scrolling.show_top()
  }

  if @records.first_where(other => other.entry == @opened) is some(record) {
    <Report
      title="Board {record.entry.number} · {date_of(record.entry)} · The clerk’s verdict"
      reading={record.reading}
      board={record.entry.board}
    >
      <button class="primary" on.click={@opened = none}>"The archive"</button>
      <LeaveButton/>
      <PourAgainButton entry={record.entry}/>
    </Report>
  } else {
    <main class="report archive">
      <header class="row">
        <h2 tabindex="-1" autofocus>"The archive"</h2>
        <LeaveButton/>
      </header>
      <JointVerdict records={@records}/>
      if not @records.is_empty() { <Trends records={@records}/> }
      <section class="panel">
        <h3>"The boards"</h3>
        <BoardList records={@records} on.open={@opened = value}/>
      </section>
    </main>
  }
}

view LeaveButton() {
  <button
    on.click={
      game.close_archive()
      scrolling.show_top()
    }
  >
    "Back to the table"
  </button>
}

view Trends(records: [Record]) {
  <section class="panel">
    <h3>"From board to board"</h3>
    <div class="trends">
      for feature in Feature.all {
        <figure>
          <figcaption>{findings.title(feature)}</figcaption>
          <TrendPlot feature={feature} records={records}/>
        </figure>
      }
    </div>
    <small>
      "Each dot is a board’s figure, and its bar is the range."
      if records.any(record => not record.is_judged()) {
        " A hollow dot is a board that the clerk couldn’t judge."
      }
    </small>
  </section>
}

fn date_of(entry: Entry) -> Text { entry.date.map(day => locale.date(day)) else "Undated" }

data Line {
  number: Int,
  name: Text,
  date: Text,
  verdict: Text,
  grain: Text,
  spread: Text,
  square: Text,
  close: Text,
}

Line is fields.Fields

fn line_for(record: Record) -> Line {
  (entry, reading) = (record.entry, record.reading)
  close = count_within_a_tenth(entry.board.tallies())
  Line {
    number: entry.number,
    name: "Board {entry.number}",
    date: date_of(entry),
    verdict: findings.headline(verdict_on(reading)),
    grain: findings.percent_of(reading.grain.size),
    spread: findings.percent_of(reading.spread.size),
    square: findings.percent_of(reading.square.size),
    close: "{close} of {orders_in_board}",
  }
}

view BoardList(records: [Record], on.open: Entry) {
  live lines = records.map(line_for).reversed()
  live columns = [
    data_table.column("name", "Board", sortable: false),
    data_table.column("date", "Date", sortable: false),
    data_table.column("verdict", "Verdict", sortable: false, cell_class: "wrap"),
    data_table.column("grain", findings.title(:grain), sortable: false, numeric: true),
    data_table.column(
      "spread",
      findings.title(:spread),
      sortable: false,
      width: 100,
      numeric: true,
    ),
    data_table.column(
      "square",
      findings.title(:square),
      sortable: false,
      width: 100,
      numeric: true,
    ),
    data_table.column("close", "Within a tenth", sortable: false, numeric: true),
    data_table.actions_column("Strike out", width: 110),
  ]

  // They're all on one page. An unpaged table has only the rows that are in view, and a least
  // width.
  live one_page = data_table.Query { page_size: max(1, @lines.size) }
  live table = data_table.table(@lines, line => line.name, @columns, query: @one_page)

  <data_table.Table
    table={@table}
    label="The boards"
    class="boards in-pane"
    empty="The archive is empty."
  >
    view cell(line, field) {
      entry = records.first_where(record => record.entry.number == line.number)?.entry else return
      match field {
        "name" => <button class="small" on.click={on.open(entry)}>{line.name}</button>
        "actions" => <button
          class="small ghost"
          aria-label="Strike out board {line.number}"
          on.click={await ask_to_strike_out(entry)}
        >
          "Strike out"
        </button>
        else => "{@table.cell_text(line, field)}"
      }
    }
  </data_table.Table>
}

fn ask_to_strike_out(entry: Entry) {
  if not await dialog.confirm(
    "Strike out board {entry.number}?",
    "It will leave the archive for good.",
    accept: "Strike it out",
    is_destructive: true,
  ) {
    return
  }

  if not shelf.strike_out(entry) {
    toasts.show("That couldn’t be stored, so board {entry.number} is still here.", kind: :error)
  }
}
