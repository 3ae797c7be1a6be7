// What the player sees once the parade is over, or when they open one from their record.
import ../game
import ../rules/parade { pause_count }
import ../rules/pull { measure }
import ../rules/session { Session }
import ../rules/verdict { Verdict }
import ../saved
import ../screens
import ./chart { Chart }
import ./figures { Figures }
import ./gallery { Gallery }
import ./logbook { Logbook }
import ./record { RecordButton }
import ./record_list { NotSaved }
import ./words

pub view OwnResults() {
  <Results session={game.session}>
    <button class="primary big" on.click={game.start_over()}>"Another parade"</button>
    <RecordButton/>
  </Results>
}

pub view OpenedResults(name: Str, session: Session) {
  <Results name={name} session={session}>
    <button class="primary big" on.click={screens.show(:record)}>"Back"</button>
  </Results>
}

view Results(name: Str? = none, session: Session, children: view()) {
  live pull = measure(session.answers)

  <article class="report">
    <section class="summary" aria-label="Your result">
      <div>
        if name is some(shown) { <p class="name">{shown}</p> }
        <div class="row">
          <p class="eyebrow">"You found {session.found()} of {pause_count}"</p>
          <NotSaved seed={session.seed}/>
        </div>
      </div>
      <h2 class="headline" tabindex="-1" autofocus>{words.headline(Verdict.of(@pull))}</h2>
      <Figures pull={@pull}/>
      <p class="aside">
        "In 1824, William Wollaston drew one pair of eyes into two differently turned faces, and "
        "they seemed to look two ways. Your parade played the same trick. Each look came twice, "
        "with the head turned once left and once right."
      </p>
      if saved.combined is some(all) and all.parades >= 2 {
        <p class="so-far">"Your record, over {words.parades(all)}: {words.pull_and_margin(all)}"</p>
      }
      <div class="choices">children()</div>
    </section>
    <Chart answers={session.answers} pull={@pull}/>
    <section class="more">
      <h3>"Head by head"</h3>
      <Gallery session={session}/>
    </section>
    <section class="more">
      <h3>"Pause by pause"</h3>
      <Logbook session={session}/>
    </section>
  </article>
}
