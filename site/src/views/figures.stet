// A pull's figures and its sentence, which go under the headline of a parade or of the record.
import ../rules/pull { Pull }
import ./words

pub view Figures(pull: Pull) {
  <p class="figure">
    <strong>"{pull.percent()}%"</strong>
    <span>"nose pull, give or take {pull.margin_percent()}"</span>
  </p>
  <p class="meaning">{words.meaning(pull)}</p>
}
