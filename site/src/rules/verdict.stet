// What a pull and its margin say about the player. views/words.stet has each verdict's headline.
import ./pull { Pull }

pub type Verdict = led | tugged | unmoved | astray | unclear | pushed

// This goes by the rounded figures, so that it agrees with what the player reads.
pub fn Verdict.of(pull: Pull) -> Verdict {
  require pull.margin_percent() >= 0

  // The nose is blamed, or the player is called contrary, only for a pull beyond the margin.
  claim (result is :led | :tugged) == (pull.percent() > pull.margin_percent())
  claim (result == :pushed) == (pull.percent() < -pull.margin_percent())
  claim if result is :led | :tugged { (result == :led) == (pull.percent() >= 30) }
  claim if result is :unmoved | :astray | :unclear {
    (result == :unclear) == (pull.percent().abs() + pull.margin_percent() > 20)
  }

  claim if result is :unmoved | :astray {
    (result == :unmoved) == (pull.found >= 12 * pull.parades)
  }

  // The nose is never cleared while the figures leave room for a pull of over 20%, either way.
  claim if result is :unmoved | :astray {
    -20 <= pull.percent() - pull.margin_percent() and pull.percent() + pull.margin_percent() <= 20
  }

  (percent, margin) = (pull.percent(), pull.margin_percent())
  if -margin <= percent <= margin {
    if percent.abs() > 20 - margin { return :unclear }
    return if pull.found >= pull.picks() / 2 { :unmoved } else { :astray }
  }

  if percent < 0 { :pushed } else if percent < 30 { :tugged } else { :led }
}
