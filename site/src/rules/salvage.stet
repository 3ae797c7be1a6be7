// Reads the saved results back from their text. If that's damaged, each result is read by itself,
// so that one never costs another.
import json { Json }
import ./scores { Score }

// The results in a saved text, or none if nothing in it can be read.
pub fn read_all(text: Str) -> List<Score>? {
  if json.try_decode<List<Score>>(text) is some(scores) { return scores }
  salvaged = entries_in(text).filter_map(entry => read_one(entry))
  if salvaged.is_empty() { none } else { salvaged }
}

pub proof fn scores_read_back(scores: List<Score>) { claim read_all(json.encode(scores)) == scores }

// If the text isn't even JSON, this goes by the braces, since a result has just one pair.
fn entries_in(text: Str) -> List<Text> {
  if json.try_decode<List<json.RawJson>>(text) is some(entries) {
    return entries.map(entry => entry.json())
  }

  text.split('{').list().filter(piece => piece.contains("seed")).map(piece => {
    (inside, rest) = piece.cut('}')
    if rest is none { "\{{inside}" } else { "\{{inside}\}" }
  })
}

data WithoutPicks is Json { seed: Int, percent: Int }

// A result whose picks can't be read is taken to have none.
fn read_one(entry: Str) -> Score? {
  if json.try_decode<Score>(entry) is some(score) { return score }
  rest = try (json.try_decode<WithoutPicks>(entry) else read_up_to_picks(entry))
  Score { seed: rest.seed, percent: rest.percent }
}

// The picks are written last, so what's before them can be read even if they aren't JSON.
fn read_up_to_picks(entry: Str) -> WithoutPicks? {
  (before, some(_)) = entry.cut_text(`,"picks"`) else return none
  json.try_decode<WithoutPicks>("{before}\}")
}
