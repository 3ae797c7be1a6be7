// The player's last six parades, added up.
import icons { Icon }
import ../saved
import ../screens
import ./record_list { RecordList }
import ./verdict
import ./words

pub view RecordButton() {
  if not saved.record.listed.is_empty() {
    <button class="big" on.click={screens.show(:record)}>"Your record"</button>
  }
}

pub view YourRecord() {
  <article class="record">
    <header>
      <h2 id="record-title" tabindex="-1" autofocus>"Your record"</h2>
      <button on.click={screens.show(:game)}><Icon name={icons.arrow_left}/>"Back"</button>
    </header>
    if saved.combined is some(fit) {
      <section class="summary" aria-label="Verdict">
        <p class="eyebrow">"Over {words.parades(fit)}, you found {fit.found} of {fit.picks()}"</p>
        <h3>{words.headline(fit.verdict())}</h3>
        <verdict.Figures fit={fit}/>
      </section>
    }
    <section class="parades">
      <h3>"Parade by parade, latest first"</h3>
      <RecordList record={saved.record}/>
    </section>
  </article>
}
