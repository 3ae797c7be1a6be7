// Reads the result back for given picks, all on the parade with seed 5.
import test_tabs { css, open_tab }
import ./helpers/player { skip_into }
import ./rules/samples { played }

with test_tabs

fn result_of(digits: Str) -> List<Text> {
  tab = open_tab("/")
  skip_into(tab, played(5, digits), 24)
  tab.texts(css(".summary :is(.eyebrow, h2, strong, span, .meaning)"))
}

fn summary(found: Int, pull: Int, margin: Int, headline: Str, sentence: Str) -> List<Text> {
  ["You found {found} of 24", headline, "{pull}%", "nose pull, give or take {margin}", sentence]
}

const no_lean = "Your picks showed no clear lean with his nose, or against it."

const too_few = "Your picks showed no clear lean with his nose, but you found fewer than half. "
  + "Watch his pupils, and try again."

const varied = "Your picks varied too much to tell a pull from luck. Try again, and take your time."

test "pressing 1 at every pause isn't blamed on the nose, and isn't praised" {
  expect result_of("1".repeat(24)) == summary(2, 0, 0, "Not the nose’s fault", too_few)
}

test "finding 12 is enough to be nose-proof, and 11 isn't" {
  expect result_of("24424433 32253353 75795911") == summary(12, 0, 0, "Nose-proof", no_lean)
  expect result_of("34424433 32253353 75795911")
    == summary(11, 1, 6, "Not the nose’s fault", too_few)
}

test "15%, give or take 15, leaves too much room for a pull to be nose-proof" {
  expect result_of("14524334 31262365 96896721")
    == summary(13, 15, 15, "Too scattered to call", varied)
}

test "a pull and a margin that add up to just 20 are nose-proof" {
  expect result_of("24535545 22243453 96695911") == summary(14, 4, 16, "Nose-proof", no_lean)
}

test "a pull and a margin that add up to 21, without the sign, are too scattered" {
  expect result_of("24535544 31352564 96996911")
    == summary(15, -8, 13, "Too scattered to call", varied)
}

test "a clear lean keeps its headline, however few were found" {
  slid = "For every 10° that he turned his head, your pick slid 9.9° the same way."
  expect result_of("44521215 25316167 92178273") == summary(4, 99, 7, "Led by the nose", slid)
}
