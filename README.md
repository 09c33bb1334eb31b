# Four Wings to Feather

A game about raising microraptors, which glide on the feathers of both their arms and their legs. Each week your flock goes round a lake, from its roost to the perches that you've hung and home again. Molting leaves gaps in their wings, and what they eat decides what grows back. You win when four chicks that you've hatched have each been off the ground for a year of 24 weeks. After that, there are the gales to ride out.

It's a web page written in Stet. Stet's pages are experimental, and this one has only been tried in Chromium.

    stet run --watch    # serves the page
    stet prove          # proves the claims
    stet test           # runs the tests, some of them in Chromium

## Playing

- **Hang perches** by clicking a trunk, and drag them to move them. The Perches tab does the same from a keyboard. Escape puts a held perch back, and flying the week hangs it where it is. A higher perch gathers more food, but is harder to reach.
- **On a touch screen,** tap a trunk to hang a perch. A finger that begins on a perch, or within 16 px of its tray, drags it. Any other swipe up or down scrolls the page and changes nothing, even from a slider in the Perches tab. A finger that sets off sideways from a trunk carries a perch, as a mouse does.
- **Choose meals** in the Flock tab. Feasts grow long feathers, and one lean week weakens every feather that's growing.
- **Start a molt early** with "Molt now" in the close-up, for 6 food. It replaces all 24 feathers, weak or sound.
- **Look ahead** by the bars in the Flock tab. Point at one, or Tab to them and use the arrows, for its week and its glide.
- **Watch the wind** beside the date, and in the marks under the bars. "Fly the season" stops before each spell. In a windy week, arrows in the forest show the headwind and the tailwind.
- **Fly the week.** The paths on the forest show just what will happen, and a dashed red one touches the ground.
- **Follow the advice** under the forest. It speaks of one gap at a time, so mending that one may bring up the next.
- **Breed** in the Nest tab, and hatch the best of three eggs. Release an animal to make room. The pair stays as you left it until an animal comes or goes, a new game starts or the page is reloaded.

On a screen that's 390 px wide or more, the whole forest is in view, and its names and labels are in type of at least 10 px, with none over another. Where there's little room, a perch's label takes two lines and the names take two rows. That's tested at 22 widths, in one font.

The game is saved in the browser after each change. Until a first game's first move, only its seed is kept, under "first_seed". One limit is that a browser that's killed may lose the last minute of play.

If the saved game can't be read, a new one starts with a notice, whose button downloads the old text exactly as it was. The notice stays until it's dismissed or the page is left, and comes back on a reload only if no move has replaced that text. A page that already has a game goes on with it, and shows no notice, if another tab saves something that it can't read.

## The rules that it keeps

**Each socket holds at most one feather, replaced in that animal's inherited order.** A socket's type has no room for a second feather.

- Proved: an animal molts in the order in its genes, and at its inherited pace. Once it has left the nest, a molt starts in its inherited week unless one is under way, and no other week starts one by itself. No socket is skipped or shed twice while another waits. A grown feather stays as it is until its turn comes.
- Checked whenever an order is made or loaded: it names each of the 24 sockets once. It's proved that a chick's order always passes this check.

**A molt that you start costs exactly 6 food, and nothing is paid unless feathers fall.** The animal's first feathers fall at once, as many as it molts in a week, and no time passes. From there it goes on like any molt. It can't be started for a chick in the nest or an animal in the middle of a molt, while a week is being flown, or with less than 6 in the larder. It changes no run aloft, gale count or goal, and no other animal.

In the middle of a molt, "Molt now" is disabled and the close-up says why. So an animal that molts one a week, like Fern, has just one week a year for it. If the yearly week comes while a molt that you started has feathers still to shed, that molt goes on and stands for the year's. The next year's comes in its usual week.

- Proved: the larder loses 6 if a feather falls, and otherwise nothing. Just those first feathers fall, and the rest of the game is as it was. It's refused in the nest, in the middle of a molt and with less than 6, and a refusal changes nothing. Once an animal has lived through a week of play, its molt is refused for no other reason.
- Only tested: that a molt can be started in a game's first week. So are the button and its question, that it's disabled during a flight, and that the page shows the gaps at once. Molts that are started in generated weeks are compared with a plain queue.

**Good meals grow long, sound feathers, and a hungry week leaves weak ones.**

- Proved: in each week that's flown, every growing feather grows on the meal that was served, whatever was planned. It becomes weak in a hungry week, and in no other, and only three feasts give it the full length.
- Only tested: the lengths that other meals give, and a feather's width.

**An animal attempts only a glide that it estimates it can finish in that week's wind, and otherwise climbs.**

- Proved, in every wind: its estimate comes from its own wings and the nerve that it was born with. It goes from the roost to each perch in turn, and home. On each leg it leaps only from a height on its own tree that its estimate says is enough, and goes no higher than it thinks it must. It climbs exactly when the estimate says that the treetop is too low. Its real glide decides where it arrives, and only a bold animal ever falls short.
- Only tested: that the picture follows the legs.

**The wind that's shown for a week is the wind that's flown in it, and no move or reload changes it.** Year 1 is calm. From Year 2, each season has one spell of two weeks in a row, from the east or from the west. They're breezes in Year 2, and gales after that. The weeks and the directions are luck, settled when the game starts.

- Proved: the spells keep to that calendar. A week's wind depends only on the week and on the seed, a number that's drawn when the game starts. Flying, planning a meal, starting a molt, laying, hatching and releasing all keep the seed. Every flier goes round in its week's wind, and the year ahead lists the same winds. The spell that's foretold comes in just the week that's named, and it's calm until then.
- Only tested: that the luck gives every week and direction, that a reload keeps the seed, and that "Fly the season" stops. So are the words, the marks and the arrows that show the wind, and that each bar is grounded by its own week's wind.

**Wind changes what a gap counts as, and a calm week is flown by the gaps' true lengths.** An east wind is against the flock for the 46 m out to the Redwood, and behind it on the way home. A west wind is the reverse. A meter against them counts as 1.25 m in a breeze and 1.5 m in a gale, and one behind them as 0.75 m and 0.5 m. The estimate and the real glide both use that length, and crossing the ground doesn't.

- Proved: every launch, landing and choice to climb goes by that length, with each part of a gap counted by its own half. In calm air it's the gap's true length. The wings and what the perches gather are the same in any wind.
- Only tested: that crossing the ground costs the same in any wind.

**The wings drawn are the ones used to calculate its flight.** A `Wings` holds only a list of vanes, which both the painter and the flight sums read.

- Proved: there's one vane for each feather that's present, and no others. Each is on its own side of the body, and is sized by its socket, its feather and the animal's genes. Each leg of an animal's week is worked out from its own wings as they are that week. Working out a glide never panics, whichever feathers are present.
- Only tested: the table of the sockets' sizes, and the sums for lift, balance and glide, which are compared with a plain model on generated plumages. So is the painting. Page tests read back the pixels of every socket in the close-up, the width of each wing's last vane, and the wingtips of animals in the air, on a path, at the roost and in the nest.

**Food is shared fairly.** It's served in three rounds, each from the youngest to the oldest. First, each animal on Enough or Feast gets its whole need if that much is left, and is otherwise passed over. What's left goes to those that were passed over, up to their need, and to those on Lean, up to their half. Last, feasts are topped up.

- Proved: the flock never eats more than there is, and what it doesn't eat is stored until the larder is full. Nobody gets more than was planned, or less while there's food left. Nobody gets more than it needs while another that was meant to have enough goes hungry. No animal on Enough or Feast goes hungry if the food given to hungry animals that week would have fed it in full.
- Only tested: what the perches gather, what a journey costs in food, and that the youngest is served first. The three rounds are compared with a plain model on generated flocks.

**A perch moves only when you aim at the forest or use the Perches tab, and it hangs where you aimed.** A swipe to scroll changes nothing, and nor does a touch that stops the page from coasting. From 390 px up, the forest stays still while a perch is held or moved, whatever the larder and the advice say. A double click or tap that closes a dialog or a notice counts as one press. For three quarters of a second, a click within 10 px of it, or a tap within 40, does nothing to what lay underneath.

- Only tested: swipes and taps on every trunk at three screen sizes, double presses on every dialog's buttons, and the forest's place at 92 widths and with the page scrolled to its end.
- Not in the tests, whose browser has neither: coasting, and the scroll bar, which always shows so that it can't resize the forest.

**The advice names a fix for the first gap in which anyone touches the ground.** That's another height for the perch at the gap's far end, if one will do. Otherwise it's a spare perch, if a tree stands in the gap. Failing that, it's another height for the perch at the near end, if one gets every flier across that gap and all the earlier ones. Only then does it call the gap too wide, and say to try other trees. The roost can't be moved, and chicks in the nest don't count. While anyone is grounded, the larder's warning doesn't say to raise a perch, but it may still say that the larder runs out next week.

One limit is that sometimes no trees will do, and the advice doesn't know. It tries one perch at a time, on its own tree. In a new game with a third perch on the Larch at 10 m and the meals left alone, no perches at all keep the whole flock up in Summer 6.

- Proved: the gap is the first in which a flier touches the ground, in that week's wind. The advice tries each perch's heights on a copy of the game. If any height of the far perch gets every flier across that gap in the copy, it picks the nearest. A height that it names for the near perch is the nearest that gets them across that gap and the earlier ones. It calls a gap too wide only if neither perch has such a height. That says nothing of the later gaps, or that a spare perch will be enough.
- Only tested: that the copy is this week's game with just that perch moved, and so that the height works when you try it. So are when a spare perch is offered, and the advice's words. It's all compared with trying every height, on generated flocks, perches and winds.

**A chick takes after both of its parents.**

- Proved: a pairing is allowed exactly when two different adults aren't hungry, the nest is empty and rested, the roost has room and the larder can pay. Each egg has one parent's nerve. Its feathers' length, its molt's pace and its molt's week are each close to one parent's. Its molt order starts like one parent's, and has the other sockets in the other's order.
- Proved: the egg that's chosen is the one that hatches, and a release loses only the animal that's chosen. Laying, hatching, releasing and planning a meal change nothing else in the game, except that hatching may meet goals.
- Only tested: the luck, by which each parent passes on traits and most orders mix the two. So are a chick's color, and that the Nest tab keeps the pair that you last chose and lays from it.

**The game is won by four chicks that have each stayed airborne for 24 weeks.**

- Proved: a week adds to an animal's run exactly when every leg is a glide that ends clear of the ferns. A climb or a crash ends the run, and a chick starts with none. The week that gives four chicks a run of 24 wins, and no week, hatching or release wins without them.
- Proved: flying meets "Off the ground" in the first week in which nobody touches the ground, and "A season aloft" in the sixth such week in a row, and no sooner. A release meets no goal. No week, hatching or release takes one away.
- Only tested: that hatching meets neither of those two, and the goals for a perfect feather, a chick, a third generation and a long glide. The tests also play whole games, to check that a careful keeper can win, that a careless one doesn't, and that a starved flock can recover.

**Storm riders is met by four chicks that have each flown 8 gale weeks in their present runs aloft.** Touching the ground in any week sets an animal's count to 0. A game that was saved before there was wind has it too, with every count at 0.

- Proved: a gale week aloft adds 1 to an animal's count, any other week aloft leaves it, and a week that isn't aloft sets it to 0. A chick starts with none. The week that gives four chicks a count of 8 meets the goal, and no week, hatching or release meets it without them.
- Only tested: the panel and its choice of four chicks, and that an older save opens. Whole games check that a careful keeper can meet the goal, and that one who stops tending the flock at the win doesn't.

**Where the proofs stop.** They cover the rules in rules/, and one thing about the page: "Molt now", "Release" and "New game" act only after a yes in a dialog. The rest of the page is only tested. That includes whether a button acts on the animal that it names, the advice's warnings, the glides in the year ahead, and saving. The rules tell animals apart by a number, and it's only tested that no two share one. A saved game is checked against its types' rules when it's loaded, but one that was edited by hand may hold what no play could reach.

The proofs say nothing of a call that panics, and assume that working out a glide, a journey, an animal's need for food and a week's forecast always finishes. That's tested by playing generated games.

## Where the brief was silent

- To climb a gap is to go down one trunk, across the ground and up the next. Climbing to a higher place to leap from counts as staying airborne.
- An estimate can be wrong. A wary animal underrates its glide and a bold one overrates it, so it lands below the perch or crashes in the ferns.
- Lift is the sum of the vanes' areas, with no allowance for overlap. Balance comes from how that area is spread from left to right, and between the arms and the legs.
- Any two adults can breed, and nothing dies.
- The goals for a week and a season aloft count the weeks in which somebody flew and nobody touched the ground. A chick in the nest counts neither way, and releasing an animal doesn't undo its weeks on the ground.
- A molt is over for "Molt now" once its last feathers have fallen, even if their new ones are still growing.
- A chick with no feathers has no balance to show, and no feather that falls next. As for any animal, a socket that's picked in the molt order stays picked, with its own caption, when the pointer leaves.
- Storm riders can be met before the win, since 8 gale weeks can come in 16. The panel then stays on the earlier goals until the win.
- The forest is drawn as the flock goes round it, from left to right, so a headwind always blows to the left. Under the bars, an east wind's mark points left and a west wind's points right.
- The animals are drawn far larger than life, so that their gaps show.

## The code

In site/src, rules/ has the game, with no vars or views. keeper.stet holds the game that's being played, double_press.stet drops stray presses, scrolling.stet holds the page still, paint/ draws on the canvases, and views/ has the markup, which includes the forest's labels.

The page uses Stet's look, data table, tabs, dialogs, toasts, tooltips, list keys and icons, and extra/gestures to tell a tap from a swipe. It leaves out extra/zoomable, since the whole forest stays in view and a drag moves a perch, and widgets/shortcuts, since its only shortcut is Escape, to put a held perch back. The notice of an unreadable save is the look's alert and not a toast, since a toast goes away when its button is pressed.
