// What "How to play" shows and says.
import test_tabs { css, open_tab }

import ./playing { coaster, open_still_tab, tally }

with test_tabs

test "the help's pictures show what its captions say, and keys don't reach the game behind it" {
  tab = open_tab("/")
  tab.click("How to play")
  landings =
    ["A", "B"].map(box => tab.attribute(css(".example .ghost-box", text: box), "transform"))
  expect landings == [some("translate(108 -128)"), some("translate(216 -128)")]
  expect tab.has_text(
    css("dialog"),
    "1 on the barge, 2 on the coaster, 3 on the freighter, 4 on the leviathan.",
  )
  for key in ["b", "1"] { tab.press(key) }
  tab.click("To the crane")
  expect tab.count(css("dialog")) == 0 and tally(tab) == ".H.J....."
}

test "the help tries out two boxes that fit a turn, in pictures that show what its captions say" {
  tab = open_tab("/")
  tab.click("How to play")
  pictures = List.filled_by(4, at => {
    stacks = List.filled_by(3, stack => {
      tab.texts(
        css(".trials figure:nth-child({at + 1}) g[transform^='translate({108 * stack} '] text")
      ).join("")
    })

    stacks.join("|")
  })

  expect pictures == ["FD1A|EB|C", "F|EB|CA", "FDA|E1B|C", "FDA||CB"]
  expect tab.texts(css(".trials figcaption")) == [
    "Chalk D as 1, and the crane tries it.",
    "No box has 2 on top, so it jams. Wipe the chalk.",
    "Chalk E as 1 instead.",
    "Now F has 2 on top, so E is right. Ink it in.",
  ]
  tab.click("Keys")
  for label in ["Switch between ink and chalk", "Wipe chalk", "Ink it in"] {
    expect tab.texts(css("dialog dl dt, dialog dl dd")).has(label)
  }
}

test "the help says that inking a number rubs out its notes" {
  tab = open_tab("/")
  tab.click("How to play")
  sentence = "Inking a number on a box, right or wrong, rubs it out of every other box's notes."
  expect tab.texts(css("dialog li")).any(text => text.ends_with(sentence))
}

test "the help says that Enter, a double click and the radio's button pencil with the pencil" {
  tab = open_tab("/")
  tab.click("How to play")
  expect tab.has_text(
    css("dialog"),
    "With the pencil in hand, a double click, Enter or the radio's button pencils the next number.",
  )
}

test "the help gives the rules for a waiting digit" {
  tab = open_still_tab(coaster)
  tab.click("How to play")
  tab.click("Keys")
  for rule in ["could begin a longer number waits", "drops a waiting digit", "Enter writes it"] {
    expect tab.has_text(css("dialog"), rule)
  }
}
