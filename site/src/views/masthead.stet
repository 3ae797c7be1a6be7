// The title, and how far the parade has come.
import icons { Icon }
import widgets/dialog
import ../band
import ../game
import ../rules/flag { Flag }
import ../rules/levels { Level }
import ../rules/parade { pause_count }

pub view Masthead() {
  <header class="masthead">
    <h1>"Who Is the Mayor Watching?"</h1>
    if game.session.phase is :marching | :asking | :revealed {
      <Progress/>
      <button
        class="ghost icon"
        aria-label="Start over"
        data-tip="Start over"
        on.click={await leave()}
      >
        <Icon name={icons.rotate_ccw}/>
      </button>
    }
    <button
      class="ghost icon"
      aria-label="Band"
      aria-pressed={band.is_playing}
      data-tip={if band.is_playing { "Hush the band" } else { "Strike up the band" }}
      on.click={band.toggle()}
    >
      <Icon name={if band.is_playing { icons.volume_2 } else { icons.volume_x }}/>
    </button>
  </header>
}

fn leave() {
  is_sure = await dialog.confirm(
    "Start over?",
    detail: "Your picks so far won’t be charted.",
    accept: "Leave this parade",
    decline: "Keep going",
  )
  if is_sure { game.start_over() }
}

view Progress() {
  live level = game.session.pause().level

  <div class="progress">
    <p>
      <span>"Level {Int(@level) + 1} of {Level.all.size}: {@level.title}"</span>
      <span>"Pause {game.session.round + 1} of {pause_count} · {game.session.found()} right"</span>
    </p>
    <div class="flags" aria-hidden="true">
      for round in 0..pause_count {
        if game.session.answers.get(round) is some(answer) {
          <i class="flag-{Flag.of(answer).name}"></i>
        } else {
          <i class.current={round == game.session.round}></i>
        }
      }
    </div>
  </div>
}
