// The clerk's report on a board, or on the quarters of it that are done, and his verdict on
// several.
import widgets/dialog
import widgets/toasts
import ../archiving
import ../findings
import ../game
import ../rules/archive { Entry, Standing }
import ../rules/board { Board }
import ../rules/history { Record, compared_with, same_orders_as, together }
import ../rules/look { Feature }
import ../rules/orders { orders_in_board }
import ../rules/reading { Reading, pooled }
import ../rules/tally { Tally }
import ../rules/verdict { Verdict, verdict_on }
import ../saving
import ../scrolling
import ./archive_room { ArchiveButton }
import ./charts { JudgeMap, MissPlot }
import ./clerk { Clerk, Mood }
import ./ledger { Ledger }
import ./progress { Chessboard }

// The report on the board that's on the table.
pub view TableReport(reading: Reading) {
  live is_final = reading.order_count == orders_in_board

  <Report
    title={if @is_final { "The clerk’s verdict" } else { "An early reading" }}
    reading={reading}
    board={saving.board}
  >
    if not @is_final {
      <button class="primary" on.click={game.close_report()}>"Carry on pouring"</button>
    }
    <NewBoardButton is_primary={@is_final}/>
    <ArchiveButton/>
  </Report>
}

// `children` are the buttons that lead away from it.
pub view Report(title: Str, reading: Reading, board: Board, children: view()) {
  live tallies = board.tallies()[..reading.order_count].list()
  live earlier = compared_with(game.archived, board)

  <main class="report">
    <Headline
      eyebrow="{title}, from {reading.order_count} orders"
      reading={reading}
      takes_focus={true}
    >
      if same_orders_as(game.archived, board) is some(entry) {
        <p class="same-orders">"The same orders as board {entry.number}."</p>
      }
      if archiving.is_refused(board) {
        <p class="alert warning" role="alert">
          "This board couldn’t be stored in the archive. The browser’s storage is full or switched off."
        </p>
      }
      <div class="row">
        children()
        <button on.click={await copy_result(reading, @tallies)}>"Copy the result"</button>
      </div>
    </Headline>
    if @earlier is some(earlier) { <Comparison earlier={earlier} reading={reading}/> }
    <section class="overview">
      <div class="panel ways">
        <h3>"Five ways to see a heap"</h3>
        <JudgeMap reading={reading}/>
        <small>
          "Each judge would call the two heaps equal. "
          match verdict_on(reading).judge() {
            some(judge) if judge.goes_by_square() => {
              "The map has no place for the square, so it has no mark for you."
            }
            some(_) => "The box around you is the margin of error."
            none => "The clerk can’t place you among them."
          }
        </small>
      </div>
      <div class="panel record">
        <h3>"Your board"</h3>
        <div><Chessboard tallies={@tallies}/></div>
        <Figures reading={reading} tallies={@tallies}/>
      </div>
    </section>
    <section class="effects">
      for feature in Feature.all {
        <Finding feature={feature} reading={reading}>
          <p>{findings.finding(feature, reading.effect(feature))}</p>
          <MissPlot feature={feature} reading={reading} tallies={@tallies}/>
        </Finding>
      }
    </section>
    <section class="panel">
      <h3>"The ledger"</h3>
      <small>"All {@tallies.size} orders"</small>
      <Ledger tallies={@tallies}/>
    </section>
  </main>
}

// One verdict from the latest boards, or why there's none.
pub view JointVerdict(records: [Record]) {
  match together(records) {
    :joint(boards) => {
      reading = pooled(boards.map(record => record.reading))
      <Headline
        eyebrow="The joint verdict, from {findings.boards_named(boards)}"
        reading={reading}
      />
      <section class="effects">
        for feature in Feature.all { <Finding feature={feature} reading={reading}/> }
      </section>
    }
    :just_changed(was, now) => <NoJointVerdict why={findings.just_changed(was, now)}/>
    :one_judged => <NoJointVerdict why="A joint verdict needs another board that I can judge."/>
    :none_judged => <NoJointVerdict why="A joint verdict needs two boards that I can judge, and I have none."/>
  }
}

view NoJointVerdict(why: Str) {
  <header class="verdict">
    <Clerk mood={:waiting}/>
    <div>
      <h2>"There’s no joint verdict."</h2>
      <p class="explanation">{why}</p>
    </div>
  </header>
}

view Headline(
  eyebrow: Str,
  reading: Reading,
  takes_focus: Bool = false,
  children: view() = view() {},
) {
  live verdict = verdict_on(reading)

  <header class="verdict">
    <Clerk mood={mood_at(@verdict)}/>
    <div>
      <p class="eyebrow">{eyebrow}</p>
      <h2 tabindex="-1" autofocus={takes_focus}>{findings.headline(@verdict)}</h2>
      <p class="explanation">{findings.explanation(reading)}</p>
      children()
    </div>
  </header>
}

table mood_at(verdict: Verdict) -> Mood {
  :clear(:number)                        => :delighted
  :guessing or :timing or :off_the_scale => :doubtful
  else                                   => :pleased
}

pub view NewBoardButton(is_primary: Bool = false) {
  <button class.primary={is_primary} on.click={await ask_to_start_over(none)}>"New board"</button>
}

pub view PourAgainButton(entry: Entry) {
  <button on.click={await ask_to_start_over(entry)}>"Pour these orders again"</button>
}

// `chosen` is the board whose orders are to be poured again, if there is one.
fn ask_to_start_over(chosen: read Entry?) {
  game.stop_rice()
  shown = saving.board
  standing = archiving.offer_before_sweep(shown)
  question = question_for(chosen, standing)
  if await dialog.confirm(
    "Start a new board?",
    question.detail,
    accept: question.accept,
    is_destructive: true,
  ) {
    game.start_over(shown, standing is :kept(_), chosen?.board)
    scrolling.show_top()
  }
}

pub data Question { detail: Text, accept: Text }

// Over an archived board's report, "this one" and "the board" would seem to mean that board.
fn question_for(chosen: read Entry?, standing: Standing) -> Question {
  claim if chosen is some(entry) {
    result.detail.starts_with("You’ll pour board {entry.number}’s")
  }

  entry = chosen
    else return Question { detail: "This one {fate(standing)}.", accept: "Sweep the board" }
  Question {
    detail: "You’ll pour board {entry.number}’s orders again. The board on the table {fate(standing)}.",
    accept: "Sweep the table",
  }
}

fn fate(standing: Standing) -> Text {
  match standing {
    :kept(entry) => "is kept in the archive, as board {entry.number}"
    :unfinished => "isn’t finished, so it will be lost"
    :struck => "has been struck out of the archive, so it will be lost"
    :missing => "couldn’t be stored in the archive, so it will be lost"
  }
}

fn copy_result(reading: Reading, tallies: [Tally]) {
  if await Clipboard.write(findings.postcard(reading, tallies)) {
    toasts.show("Copied. Paste it to a friend.", kind: :success)
  } else {
    toasts.show("This browser wouldn’t copy it.", kind: :error)
  }
}

view Comparison(earlier: Record, reading: Reading) {
  <section class="panel comparison">
    <h3>"Compared with board {earlier.entry.number}"</h3>
    for feature in Feature.all { <p>{findings.comparison(feature, earlier, reading)}</p> }
  </section>
}

view Figures(reading: Reading, tallies: [Tally]) {
  <dl class="figures">
    <div>
      <dt>"Within a tenth"</dt>
      <dd>"{tallies.count(tally => tally.is_within_a_tenth())} of {tallies.size}"</dd>
    </div>
    <div><dt>"Overall bias"</dt><dd>{findings.percent_of(reading.bias)}</dd></div>
    <div>
      <dt>"Grains asked"</dt><dd>{tallies.sum(tally => tally.order.asked()).with_commas()}</dd>
    </div>
    <div>
      <dt>"Grains poured"</dt><dd>{tallies.sum(tally => Int(tally.poured)).with_commas()}</dd>
    </div>
  </dl>
}

view Finding(feature: Feature, reading: Reading, children: view() = view() {}) {
  live effect = reading.effect(feature)

  <article class="panel finding" class.clear={@effect.is_clear()}>
    <header>
      <h3>{findings.title(feature)}</h3>
      <strong>{findings.percent_of(@effect.size)}</strong>
    </header>
    children()
    <small>{findings.margin(reading, feature)}</small>
  </article>
}
