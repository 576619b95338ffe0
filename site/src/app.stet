import ./views/clerk { Speech }
import ./views/controls { Controls, key_down, key_up }
import ./views/counter { Counter }

view Page() {
  <div class="app dark" on.keydown={key_down(event)} on.keyup={key_up(event)}>
    <header class="masthead"><h1>"Pour Me Two Hundred"</h1></header>
    <main class="desk">
      <Speech/>
      <Counter/>
      <Controls/>
    </main>
  </div>
}
