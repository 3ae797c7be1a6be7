// What the player sees once the parade is over.
import ../game
import ../rules/parade { pause_count }
import ../rules/pull
import ../saved
import ./chart { Chart }
import ./gallery { Gallery }
import ./logbook { Logbook }
import ./words

pub view Results() {
  live fit = pull.measure(game.session.answers)
  live earlier = saved.other_pulls(game.session.seed).map(percent => "{percent}%").join(", ")

  <article class="results">
    <section class="summary" aria-label="Your result">
      <p class="eyebrow">"You found {game.session.score()} of {pause_count}"</p>
      <h2 tabindex="-1" autofocus>{words.headline(@fit.verdict())}</h2>
      <p class="figure">
        <strong>"{@fit.percent()}%"</strong>
        <span>"nose pull, give or take {@fit.margin_percent()}"</span>
      </p>
      <p class="meaning">{words.meaning(@fit)}</p>
      <p class="aside">
        "In 1824, William Wollaston drew one pair of eyes into two differently turned faces, and "
        "they seemed to look two ways. Your parade played the same trick. Each look came twice, "
        "with the head turned once left and once right."
      </p>
      if not @earlier.is_empty() {
        <p class="earlier">"Your other parades, latest first: {@earlier}"</p>
      }
      <button class="primary big" on.click={game.start_over()}>"Another parade"</button>
    </section>
    <Chart answers={game.session.answers} fit={@fit}/>
    <section class="more">
      <h3>"Head by head"</h3>
      <Gallery session={game.session}/>
    </section>
    <section class="more">
      <h3>"Pause by pause"</h3>
      <Logbook session={game.session}/>
    </section>
  </article>
}
