// The player's last six parades, added up.
import icons { Icon }
import widgets/dialog
import ../rules/verdict { Verdict }
import ../saved
import ../screens
import ./figures { Figures }
import ./record_chart { RecordChart }
import ./record_list { RecordList }
import ./words

pub view RecordButton() {
  if not saved.record.listed.is_empty() {
    <button class="big" on.click={screens.show(:record)}>"Your record"</button>
  }
}

pub view YourRecord() {
  <article class="report record">
    <header>
      <h2 tabindex="-1" autofocus>"Your record"</h2>
      <button on.click={screens.show(:game)}><Icon name={icons.arrow_left}/>"Back"</button>
    </header>
    if saved.combined is some(pull) {
      <section class="summary" aria-label="Verdict">
        <p class="eyebrow">
          "Over {words.parades(pull)}, you found {pull.found} of {pull.picks()}"
        </p>
        <h3 class="headline">{words.headline(Verdict.of(pull))}</h3>
        <Figures pull={pull}/>
      </section>
      <RecordChart record={saved.record} combined={pull}/>
    }
    // This takes the focus when the list goes.
    <section class="more parades" tabindex="-1" aria-label="Parades">
      if saved.record.listed.is_empty() {
        <h3>"No parades yet"</h3>
        <p>"Each one that you finish is added here, and the last six make one verdict."</p>
      } else {
        <h3>"Parade by parade"</h3>
        <RecordList record={saved.record}/>
        <button on.click={await forget_all()}>"Forget all"</button>
      }
    </section>
  </article>
}

fn forget_all() {
  is_sure = await dialog.confirm(
    "Forget all your parades?",
    detail: "They will all leave your record for good.",
    accept: "Forget them",
    decline: "Keep them",
    is_destructive: true,
  )
  if is_sure { saved.forget_all() }
}
