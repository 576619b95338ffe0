// The king's clerk, who is a pawn in spectacles, and what he's saying.
import ../game
import ../words

pub type Mood = waiting | delighted | pleased | doubtful | appalled

pub view Speech() {
  live tally = if game.is_counting { none } else { game.march?.tally }

  live mood: Mood = match @tally?.grade() {
    none => :waiting
    some(:exact) => :delighted
    some(:close) => :pleased
    some(:fair) => :doubtful
    some(:wide) => :appalled
  }

  <div id="speech" class="speech">
    <Clerk mood={@mood}/>
    <div role="status">
      if @tally is some(tally) {
        <h2>{words.announcement(tally)}</h2>
        <p>{words.remark(tally)}</p>
      } else if game.is_counting {
        <h2>"Rows of ten, if you please!"</h2>
        <p>"Now we shall see."</p>
      } else {
        <h2>{words.demand(game.round.order)}</h2>
        <p>{words.caution(game.round.order)}</p>
      }
    </div>
  </div>
}

pub view Clerk(mood: Mood) {
  <svg class="clerk" viewBox="0 0 80 96" aria-hidden="true">
    <path d="M62 80C64 62 68 46 78 34C79 50 74 64 64 72Z" fill="#ee7f4f"/>
    <path d="M29 52C29 68 24 76 17 84H63C56 76 51 68 51 52Z" fill="#ddd0b0"/>
    <rect x="11" y="83" width="58" height="10" rx="4" fill="#f6efdc"/>
    <circle cx="40" cy="27" r="24" fill="#f6efdc"/>
    <rect x="21" y="49" width="38" height="7" rx="3.5" fill="#e0b45c"/>
    <path d="M30 58Q40 74 50 58" fill="none" stroke="#a8792a" stroke-width="1.5"/>
    <circle cx="40" cy="68" r="3.5" fill="#a8792a"/>
    <g fill="none" stroke="#3a2408" stroke-width="1.7" stroke-linecap="round">
      <circle cx="30.5" cy="27" r="7"/>
      <circle cx="49.5" cy="27" r="7"/>
      <path d="M37.5 26Q40 24 42.5 26"/>
      <path d="M31 27v1.5M50 27v1.5" stroke-width="3"/>
      <Expression mood={mood}/>
    </g>
  </svg>
}

// Two eyebrows and a mouth.
view Expression(mood: Mood) {
  match mood {
    :waiting => <path d="M26 16h9M45 16h9M36 41h8"/>
    :delighted => <path d="M26 14q4-4 9-1M45 13q5-3 9 1M33 38q7 11 14 0z"/>
    :pleased => <path d="M26 16q4-3 9-1M45 15q5-2 9 1M34 39q6 6 12 0"/>
    :doubtful => <path d="M26 17h9M45 14q5-4 9 0M35 42l10-2"/>
    :appalled => <path d="M26 16l9-4M45 12l9 4M34 43q6-6 12 0"/>
  }
}
