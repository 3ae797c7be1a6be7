// The title, and how far the parade has come.
import ../game
import ../rules/levels { Level }
import ../rules/parade { pause_count }
import ../rules/pull

pub view Masthead() {
  <header class="masthead">
    <h1>"Who Is the Mayor Watching?"</h1>
    if game.session.phase is :marching | :asking | :revealed { <Progress/> }
  </header>
}

view Progress() {
  live level = game.session.pause().level

  <div class="progress">
    <p>
      <span>"Level {Int(@level) + 1} of {Level.all.size}: {@level.title}"</span>
      <span>"Pause {game.session.round + 1} of {pause_count} · {game.session.score()} right"</span>
    </p>
    <div class="flags" aria-hidden="true">
      for round in 0..pause_count {
        if game.session.answers.get(round) is some(answer) {
          <i class="lean-{pull.lean(answer).name}"></i>
        } else {
          <i class.current={round == game.session.round}></i>
        }
      }
    </div>
  </div>
}
