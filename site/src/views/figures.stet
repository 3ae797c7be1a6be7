// A pull's figures and its sentence, which go under the headline of a parade or of the record.
import ../rules/pull { Pull }
import ./words

pub view Figures(fit: Pull) {
  <p class="figure">
    <strong>"{fit.percent()}%"</strong>
    <span>"nose pull, give or take {fit.margin_percent()}"</span>
  </p>
  <p class="meaning">{words.meaning(fit)}</p>
}
