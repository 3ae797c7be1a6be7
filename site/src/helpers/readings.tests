// Reads back what a result and the record say.
import test_tabs { BrowserTab, css }

// What a result or the record says, but for the sentence.
pub fn verdict(tab: BrowserTab) -> Text {
  tab.texts(css(".summary :is(.eyebrow, h2, h3, strong, span)")).join(" | ")
}

// The record's list, with the latest first. A row has what was found, the pull and the headline.
pub fn rows(tab: BrowserTab) -> List<Text> {
  List.filled_by(tab.count(css(".record tbody tr")), i => {
    cells = tab.texts(css("tbody tr:nth-child({i + 1}) > :nth-child(n + 2):nth-child(-n + 4)"))
    cells.filter(cell => not cell.is_empty()).join(" | ")
  })
}

// What the list calls each parade, with any mark beside it.
pub fn names(tab: BrowserTab) -> List<Text> { tab.texts(css(".record tbody tr > :first-child")) }

// The rows of the parades in rules/samples.tests.
pub const row_a = "13 of 24 | 15%, give or take 15 | Too scattered to call"
pub const row_b = "18 of 24 | 11%, give or take 16 | Too scattered to call"
pub const row_c = "10 of 24 | 9%, give or take 15 | Too scattered to call"
pub const row_d = "10 of 24 | 15%, give or take 12 | A gentle tug"
pub const row_flawless = "24 of 24 | 0%, give or take 0 | Nose-proof"

// The verdicts of C's result, and of a record that counts just A.
pub const result_c = "You found 10 of 24 | Too scattered to call | 9% | nose pull, give or take 15"

pub const over_a =
  "Over 1 parade, you found 13 of 24 | Too scattered to call | 15% | nose pull, give or take 15"
