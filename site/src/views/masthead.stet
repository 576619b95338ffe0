// The bar along the top, with the sound switch and the explanation of the game.
import icons { Icon }
import widgets/dialog { Dialog }
import ../game
import ../rules/orders { orders_in_board }
import ../sound
import ./controls { ToTheRiceButton }

pub view Masthead() {
  var is_help_open = false

  <header class="masthead">
    <h1>"Pour Me Two Hundred"</h1>
    <p class="tagline">"Do you see number, coverage or crowding?"</p>
    if game.is_at_counter {
      <p class="place">"{game.turn.position + 1}/{orders_in_board}"</p>
    }
    <button
      class="ghost icon"
      aria-label={if sound.is_muted { "Turn sound on" } else { "Turn sound off" }}
      on.click={sound.toggle()}
    >
      <Icon name={if sound.is_muted { icons.volume_x } else { icons.volume_2 }}/>
    </button>
    <button
      class="ghost icon"
      aria-label="How it works"
      on.click={
        game.stop_rice()
        @is_help_open = true
      }
    >
      <Icon name={icons.circle_question_mark}/>
    </button>
  </header>
  if @is_help_open { <Help on.close={@is_help_open = false}/> }
}

view Help(on.close) {
  <Dialog class="help" aria-label="How it works" on.close={on.close()}>
    <h2>"How it works"</h2>
    <p>
      "The king’s clerk shows you a square of rice, and wants double, triple or eight times as many "
      "grains on yours. Hold to pour, take some back if you overshoot, and hand it in when it looks "
      "right."
    </p>
    <p>
      <strong>"Don’t count."</strong>
      " Timing won’t help, and nor will counting taps, since the jar runs at a different pace for "
      "every order, and changes it if you run the jar or your square empty."
    </p>
    <p>
      "Your grains, your scatter and your square may differ from his. Every number comes with every "
      "look, so the clerk can work out which of them fools you. He gives an early reading after 16 "
      "orders, and his verdict after 64. Your board is saved in this browser as you go, and "
      "goes into his archive once it’s finished."
    </p>
    <footer><ToTheRiceButton on.close={on.close()}/></footer>
  </Dialog>
}
