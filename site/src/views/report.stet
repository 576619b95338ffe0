// The clerk's report on a board, or on the quarters of it that are done.
import widgets/toasts
import ../archiving
import ../findings
import ../game
import ../rules/board { Board }
import ../rules/history { Record, compared_with, same_orders_as }
import ../rules/look { Feature }
import ../rules/orders { orders_in_board }
import ../rules/reading { Reading }
import ../rules/tally { Tally, count_within_a_tenth }
import ../saving
import ./charts { JudgeMap, MissPlot }
import ./chessboard { Chessboard }
import ./controls { ArchiveButton }
import ./ledger { Ledger }
import ./new_board { NewBoardButton }
import ./report_parts { Findings, Headline }

// The report on the board that's on the table.
pub view TableReport(reading: Reading) {
  live is_final = reading.order_count == orders_in_board

  <Report
    title={if @is_final { "The clerk’s verdict" } else { "An early reading" }}
    reading={reading}
    board={saving.board}
  >
    if not @is_final {
      <button class="primary" on.click={game.close_report()}>"Carry on pouring"</button>
    }
    <NewBoardButton is_primary={@is_final}/>
    <ArchiveButton/>
  </Report>
}

// `children` are the buttons that lead away from it.
pub view Report(title: Str, reading: Reading, board: Board, children: view()) {
  live tallies = board.tallies()[..reading.order_count].list()
  live earlier = compared_with(game.archived, board)

  <main class="report">
    <Headline
      eyebrow="{title}, from {reading.order_count} orders"
      reading={reading}
      takes_focus={true}
    >
      if same_orders_as(game.archived, board) is some(entry) {
        <p class="same-orders">"The same orders as board {entry.number}."</p>
      }
      if archiving.is_refused(board) {
        <p class="alert warning" role="alert">
          "This board couldn’t be stored in the archive. The browser’s storage is full or switched off."
        </p>
      }
      <div class="row">
        children()
        <button on.click={await copy_result(reading, @tallies)}>"Copy the result"</button>
      </div>
    </Headline>
    if @earlier is some(earlier) { <Comparison earlier={earlier} reading={reading}/> }
    <section class="overview">
      <div class="panel ways">
        <h3>"Five ways to see a heap"</h3>
        <JudgeMap reading={reading}/>
      </div>
      <div class="panel record">
        <h3>"Your board"</h3>
        <div><Chessboard tallies={@tallies}/></div>
        <Figures reading={reading} tallies={@tallies}/>
      </div>
    </section>
    <Findings reading={reading}>
      view detail(feature) {
        <p>{findings.finding(feature, reading.effect(feature))}</p>
        <MissPlot feature={feature} reading={reading} tallies={@tallies}/>
      }
    </Findings>
    <section class="panel">
      <h3>"The ledger"</h3>
      <small>"All {@tallies.size} orders"</small>
      <Ledger tallies={@tallies}/>
    </section>
  </main>
}

fn copy_result(reading: Reading, tallies: [Tally]) {
  if await Clipboard.write(findings.postcard(reading, tallies)) {
    toasts.show("Copied. Paste it to a friend.", kind: :success)
  } else {
    toasts.show("This browser wouldn’t copy it.", kind: :error)
  }
}

view Comparison(earlier: Record, reading: Reading) {
  <section class="panel comparison">
    <h3>"Compared with board {earlier.entry.number}"</h3>
    for feature in Feature.all { <p>{findings.comparison(feature, earlier, reading)}</p> }
  </section>
}

view Figures(reading: Reading, tallies: [Tally]) {
  <dl class="figures">
    <div>
      <dt>"Within a tenth"</dt>
      <dd>"{count_within_a_tenth(tallies)} of {tallies.size}"</dd>
    </div>
    <div><dt>"Overall bias"</dt><dd>{findings.percent_of(reading.bias)}</dd></div>
    <div>
      <dt>"Grains asked"</dt><dd>{tallies.sum(tally => tally.order.asked()).with_commas()}</dd>
    </div>
    <div>
      <dt>"Grains poured"</dt><dd>{tallies.sum(tally => Int(tally.poured)).with_commas()}</dd>
    </div>
  </dl>
}
