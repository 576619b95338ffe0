import widgets/dialog { ConfirmDialog }
import widgets/toasts { ToastList }
import ./game
import ./views/clerk { Speech }
import ./views/controls { Controls, key_down, key_up }
import ./views/counter { Counter }
import ./views/masthead { Masthead }
import ./views/progress { Progress }
import ./views/report { Report }

view Page() {
  <div
    id="app"
    class="app dark"
    tabindex="-1"
    on.keydown={key_down(event)}
    on.keyup={key_up(event)}
  >
    <Masthead/>
    if game.report is some(reading) { <Report reading={reading}/> } else { <Office/> }
    <ConfirmDialog/>
    <ToastList/>
  </div>
}

view Office() {
  <main class="office">
    <div class="desk">
      <Speech/>
      <Counter/>
      <Controls/>
    </div>
    <Progress/>
  </main>
}
