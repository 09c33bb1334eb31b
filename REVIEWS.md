# Reviews

## 2027-01-08, at d09503b

One small bug, and nothing wrong in the game's rules. Everything below was seen in the built page, in Chromium.

### Bug: a double click on a dialog's answer moves a perch

- **Input.** In a window of 1536 by 730, start a new game and click the Larch at 10 m to hang the third perch. Press "Molt now", and double-click "Wait".
- **The right answer.** The question closes, and the perches stay put. The ticket says that "Wait" changes nothing, and the player never aimed at the forest.
- **What it did.** The Larch perch, which gathered 7 food, went to the Nutmeg at 6 m, where it gathers 3. That was saved, and nothing said so. At 1366 by 650, scrolled just far enough to reach the button, it went to 5 m, and "All clear" became "Soot will touch the ground." The player can put it back, if they notice before they fly.

"Molt", "Release" and "Start over" do the same at 1536 by 730. It depends on where the button lies over the forest, and didn't happen at 1920 by 950. A double click elsewhere did no harm, even with "Fly the week" or "Hatch egg 3" under the second click.

This shows it with two perches. It should give two labels, and gives a third, "6 m · 3 food":

    stet eval site/src/app.stet <<'END_OF_STEPS'
    tab = open_tab("/"); tab.resize(1536, 730); tab.click("Molt now"); wait(1s); tab.double_click("Wait"); tab.texts(css(".perch-label"))
    END_OF_STEPS

### For the owner to decide

The first two are README.md's open questions, as a player meets them.

- **A slow molter can hardly use "Molt now".** Over two years, Fern was between molts only in Spring 1. So the weak feathers of a hungry summer can't be replaced early, which is what the ticket wanted the button for. (After a press in Spring 1 of Year 1, it also works in Winter 6.)
- **A started molt can cancel the yearly one.** Start Plum's in Spring 3. Its last feathers fall in Summer 4, the yearly molt doesn't begin, and no more fall until Summer 4 of Year 2. The ticket says that the yearly molt still comes. "How to play" gives the exception, but the question doesn't.
- **A question outlives its game.** Leave "Release Pip?" open, and in another tab start a new game and hatch its Pip. "Release" in the first tab then releases the new Pip.
- **A reload during the winning flight skips the victory dialog.** The win is kept, and the panel goes straight to "Next: Storm riders".
- **A save that's edited to give two animals one id opens with no notice.** Plum's row then shows a second Soot. README.md names this gap, and I found no play that leads there.

### What else was tried

- **The rules, proved or not.** 28 random games of 80 weeks were played through the page, with the larder refilled now and then, and compared with a separate model. They had 104 started molts, 96 hatchings, 81 releases and 523 windy weeks. Each week's save, glides, needs and bars agreed, and so did the heights that the advice named. The eggs' genes weren't modeled, and the win was tried from a made-up save.
- **Doing things twice.** Double clicks on laying, hatching, flying and the dialogs, at several window sizes, a double tap on laying, and Enter held down on the buttons that ask first.
- **Saved games.** A change in another tab during a flight or a question, a reload in flight, storage that fills and is freed, a save without the newer fields, and saves that are cut short or break a rule.
- **The edges.** Six animals in Year 101 at 390 px, week 1,000,000,000, a drag that leaves the forest or is escaped, sorting the flock, and dark mode.
