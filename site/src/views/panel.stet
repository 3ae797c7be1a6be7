// The card beside the street, which says what's happening and what to do next.
import ../game
import ../model/reach { Reach, widest_turn }
import ../rules/flag { Flag }
import ../rules/parade { pause_count, pauses_per_head }
import ../rules/session { Answer }
import ./overhead
import ./record { RecordButton }
import ./words

pub view Panel() {
  <aside class="panel" class.welcome={game.session.phase == :waiting}>
    <div class="news" role="status">
      if game.session.phase == :waiting {
        <Welcome/>
      } else if game.session.answer() is some(answer) {
        <Outcome answer={answer}/>
      } else {
        <Question/>
      }
    </div>
    if game.session.phase == :waiting {
      <overhead.Plan round={-1} level={:lane} answer={none} label="His head and eyes from above">
        <overhead.Sighting head={game.session.head()} pose={game.pose}/>
      </overhead.Plan>
      <div class="choices">
        <button class="primary big" on.click={game.start()} autofocus>"Start the parade"</button>
        <RecordButton/>
      </div>
    } else if game.session.answer() is some(answer) {
      <RoundReplay answer={answer}/>
    } else {
      <overhead.CoveredPlan
        round={game.session.round}
        level={game.session.pause().level}
        on.pick={game.pick(value)}
      />
    }
  </aside>
}

view Welcome() {
  <p class="eyebrow">"Six heads, {pause_count} pauses, three minutes"</p>
  <h2>"His nose says one thing. His eyes say another."</h2>
  <ol>
    <li>"A giant papier-mâché mayor nods down the street."</li>
    <li>"When he pauses, " <b>"pick the spectator he’s looking at."</b></li>
    <li>"At the end, see how far his nose dragged your picks."</li>
  </ol>
}

view Question() {
  live head = game.session.head()
  live level = game.session.pause().level

  if game.session.phase == :asking {
    <h2>"Who is he watching?"</h2>
    <p>"Pick one of the {@level.crowd_size} spectators. They stand {@level.least_gap}° apart."</p>
  } else {
    if game.session.round % pauses_per_head == 0 {
      <h2>"Here’s {@head.mayor.title}"</h2>
    } else {
      <h2>"On he nods…"</h2>
    }
    <p>"He has {words.features(@head)}."</p>
  }
}

view Outcome(answer: Answer) {
  live flag = Flag.of(answer)

  <h2 class.right={answer.is_right()}>{words.outcome(game.session.round, answer)}</h2>
  <span class="flag flag-{@flag.name}"><i></i>{@flag.title}</span>
  <p>{words.explanation(answer)}</p>
}

// The replay that follows a pick, in which the player can turn his head.
view RoundReplay(answer: Answer) {
  <overhead.RevealedPlan
    round={game.session.round}
    answer={answer}
    head={game.session.head()}
    pose={game.pose}
  />
  <Slider gaze={answer.pause.gaze()}/>
  <button class="primary big" on.click={game.move_on()} autofocus>
    if game.session.is_last_round() { "See your chart" } else { "March on" }
  </button>
}

const limit_note = "Any further hides his pupils."

const slider_keys: List<Text> = [
  "ArrowLeft", "ArrowRight", "ArrowUp", "ArrowDown", "PageUp", "PageDown", "Home", "End",
]

// A screen reader hears the reading and the note from the slider itself. The note is also announced
// as it comes, since a push against an end changes no value, and so sends no input event either.
view Slider(gaze: Int) {
  var is_touched = false
  live ends = Reach(game.session.head(), gaze)
  live reading = words.angle(game.shown_turn)
  live is_stopped_short = (@is_touched or game.tried_turn is not none)
    and (game.shown_turn == @ends.left or game.shown_turn == @ends.right)
    and game.shown_turn.abs() < widest_turn

  <label>
    <span class="prompt" id="slider-prompt">"Turn his head. His gaze won’t budge."</span>
    <span class="note" aria-live="polite">
      if @is_stopped_short { <span class="limit">{limit_note}</span> }
    </span>
    <input
      type="range"
      min={@ends.left}
      max={@ends.right}
      aria-labelledby="slider-prompt"
      aria-valuetext={@reading}
      aria-description={if @is_stopped_short { limit_note } else { none }}
      value={game.shown_turn}
      on.input={game.try_turn(value)}
      on.pointerdown={@is_touched = true}
      on.keydown={if slider_keys.has(event.key) { @is_touched = true }}
      on.keydown.enter.prevent={game.move_on()}
    />
    <span class="reading" aria-hidden="true">{@reading}</span>
  </label>
}
