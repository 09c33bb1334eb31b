# Reviews

## 2027-01-08, at d09503b

One small bug, and nothing wrong in the game's rules. Everything below was seen in the built page, in Chromium.

### Bug: a double click on a dialog's answer moves a perch

- **Input.** In a window of 1536 by 730, start a new game and click the Larch at 10 m to hang the third perch. Press "Molt now", and double-click "Wait".
- **The right answer.** The question closes, and the perches stay put. The ticket says that "Wait" changes nothing, and the player never aimed at the forest.
- **What it did.** The Larch perch, which gathered 7 food, went to the Nutmeg at 6 m, where it gathers 3. That was saved, and nothing said so. At 1366 by 650, scrolled just far enough to reach the button, it went to 5 m, and "All clear" became "Soot will touch the ground." The player can put it back, if they notice before they fly.

"Molt", "Release" and "Start over" do the same at 1536 by 730. It depends on where the button lies over the forest, and didn't happen at 1920 by 950. A double click elsewhere did no harm, even with "Fly the week" or "Hatch egg 3" under the second click.

This shows it with two perches. It should give two labels, and gives a third, "6 m · 3 food":

    stet eval site/src/app.stet <<'END_OF_STEPS'
    tab = open_tab("/"); tab.resize(1536, 730); tab.click("Molt now"); wait(1s); tab.double_click("Wait"); tab.texts(css(".perch-label"))
    END_OF_STEPS

### For the owner to decide

The first two are README.md's open questions, as a player meets them.

- **A slow molter can hardly use "Molt now".** Over two years, Fern was between molts only in Spring 1. So the weak feathers of a hungry summer can't be replaced early, which is what the ticket wanted the button for. (After a press in Spring 1 of Year 1, it also works in Winter 6.)
- **A started molt can cancel the yearly one.** Start Plum's in Spring 3. Its last feathers fall in Summer 4, the yearly molt doesn't begin, and no more fall until Summer 4 of Year 2. The ticket says that the yearly molt still comes. "How to play" gives the exception, but the question doesn't.
- **A question outlives its game.** Leave "Release Pip?" open, and in another tab start a new game and hatch its Pip. "Release" in the first tab then releases the new Pip.
- **A reload during the winning flight skips the victory dialog.** The win is kept, and the panel goes straight to "Next: Storm riders".
- **A save that's edited to give two animals one id opens with no notice.** Plum's row then shows a second Soot. README.md names this gap, and I found no play that leads there.

### What else was tried

- **The rules, proved or not.** 28 random games of 80 weeks were played through the page, with the larder refilled now and then, and compared with a separate model. They had 104 started molts, 96 hatchings, 81 releases and 523 windy weeks. Each week's save, glides, needs and bars agreed, and so did the heights that the advice named. The eggs' genes weren't modeled, and the win was tried from a made-up save.
- **Doing things twice.** Double clicks on laying, hatching, flying and the dialogs, at several window sizes, a double tap on laying, and Enter held down on the buttons that ask first.
- **Saved games.** A change in another tab during a flight or a question, a reload in flight, storage that fills and is freed, a save without the newer fields, and saves that are cut short or break a rule.
- **The edges.** Six animals in Year 101 at 390 px, week 1,000,000,000, a drag that leaves the forest or is escaped, sorting the flock, and dark mode.

## 2027-01-08, a second review, at 6caaec2

Three small bugs, all in the page and none in the game's rules. Everything below was seen in the built page, in Chromium, apart from the eggs' luck, which was counted in a scratch test. The code hasn't changed since the review above.

### Bug: at a few narrow widths, a click at 10 m hangs the perch at 17 m

- **Input.** Start a new game in a window of 445 by 900, or on a touch screen that's 470 wide. Click the Ginkgo at 6 m. Then press on it at 10 m, move the pointer 1 px sideways, and let go.
- **The right answer.** The perch hangs at 10 m, where the pointer was, as it does at 390 and at 1440.
- **What it did.** The forest jumped down under the held pointer, by 36 px with a mouse and 41 px by touch, as "+9 gathered" became "+12 gathered". The perch was saved at 17 m, which grounds Plum as well as Fern. The advice does say so.

The widths are few, and will depend on the font. Here a change in the larder's figures can move the forest at about 428 to 446 and 548 to 572 px with a mouse, and at 456 to 476 and 570 to 600 px by touch.

### Bug: after the browser's graphics restart, the forest has no trees

- **Input.** Open a new game with canvases drawn by the GPU, and restart Chromium's GPU process, as a driver's reset would. I used DevTools' `Browser.crashGpuProcess`, with SwiftShader as the GPU.
- **The right answer.** The picture comes back once the browser has restored the canvases.
- **What it did.** The trees, the perches, the paths and the close-up's animal went blank. Flying a week brought back all but the scenery. So there were no trunks to click, and the trees' names couldn't be read, until Summer 1. Nothing saved was lost.

### Bug: a bar's tip goes on giving last week's figures

- **Input.** In a new game, hang the Larch at 10 m and press "Fly the week". During the flight, point at Soot's second bar, and stay there until they land.
- **The right answer.** The tip closes, or says "Spring 3: 3.3 to 1", which is what that bar now shows.
- **What it did.** It still said "Spring 2: 4.0 to 1", even when the pointer moved within the bar.

### For the owner to decide

- **The advice calls a gap too wide when a higher perch at its near end would mend it.** In a new game, hang the Yew at 8 m, the Redwood at 5 m and the Larch at 8 m. It says "Soot will touch the ground. The gap from Yew to Redwood is too wide. Try other trees." Raise the Yew to 13 m and it's "All clear", with 5 more food. That follows the rule that you gave, which tries only the far perch, but it sends the player away from spring's richest tree.
- **It also says "Try other trees" when no trees will do.** Hang the Larch at 10 m in a new game, and fly to Summer 6. Two perches are to be lowered, and then it's "The gap from Larch to Roost is too wide. Try other trees." By a separate model, no three perches at any heights keep the flock up that week.
- **On a phone held sideways, a swipe to scroll moves a perch.** At 844 by 390, the forest fills the first screen below the masthead, and "Fly the week" is under it. A swipe up that began on the Plum pine didn't scroll, but took the Redwood's perch there, at 18 m, and that was saved. Only swipes that began off the forest scrolled.
- **The Nest tab forgets the chosen parents.** Choose Soot and Fern, look at the Flock tab, and come back. It has Soot and Plum again, so a player who doesn't look pays 12 food and six weeks for the wrong clutch.
- **In a high-contrast theme (forced colors), the year ahead has no bars,** and the selected animal's name is white on cream.

### What else was tried

- **Saved games.** Going Back to a page after another tab had played on, a frozen tab, storage that's cleared or refused, and a browser that's killed a second after a move. None lost a move without saying so, except that clearing storage starts a new game, as it should.
- **The eggs' luck.** In 9,000 eggs of Soot and Fern, each parent passed on about half of each trait, and lengths were spread evenly over their ranges.
- **The advice.** For each week of one game's Year 1, a separate model tried every three trees at every height. Its glides agreed with the page's.
- **A long sitting.** 180 weeks without a reload left no extra elements, listeners or animation loops.
- **Doing things twice, or at once.** Double clicks on "Hang" and "Take down" at six window sizes, a double click on "Skip" in the winning week, and a win that lands while "Start a new game?" is open.
