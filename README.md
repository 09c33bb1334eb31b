# Four Wings to Feather

This is a game about raising microraptors, which glide on the feathers of both their arms and their legs. Each week your flock goes round a lake, from its roost to the perches that you've hung and home again. Molting leaves gaps in their wings, and what they eat decides what grows back. You win when four chicks that you've hatched have each been off the ground for a year of 24 weeks. After that, there are the gales to ride out.

## Running it

The game is a web page written in Stet. Run the first command in this folder, and open the address that it prints.

    stet run --watch    # serves the page
    stet prove          # proves the claims
    stet test           # runs the tests, many of them in Chromium

## Your first week

A new game has three animals, Soot, Plum and Fern, with 24 food in the larder. One perch hangs on the Ginkgo at 12 m and one on the Redwood at 10 m, and you have a third to spare.

1. The advice under the forest says "Fern will touch the ground. Click a trunk between Redwood and Roost to hang a perch."
2. Point at the Larch's trunk until its label says 10 m, and click. The advice now begins "All clear", and the larder's line says "+20 gathered, −14 eaten, 30 left".
3. Press "Fly the week". When they land, it's "Year 1 · Spring 2" with "Larder 30 of 40", and all three have "1 wk" aloft.
4. The advice now says "A molt has begun for Fern. Feasts now grow the longest feathers." You choose meals in the Flock tab.

## What is proved, and what is only tested

The main rules are proved for every game: the order of molts, how feathers grow, when an animal glides, the wind, how food is shared, which height the advice picks, breeding and winning. It's also proved that "Molt now", "Release" and "New game" act only after a yes in a dialog.

The rest of the page is only tested. That includes the pictures, the words, moving perches, saving, and whether a button acts on the animal that it names. The sums for lift, balance, glide and food, the luck, and that no two animals share an id are only tested too.

The tests compare the flight sums, meals, molts and advice with plain models, and play whole games. In Chromium they read back words and pixels, and swipe, tap and double-press at several screen sizes.

The proofs say nothing of a call that panics. They assume that working out a glide, a journey, a need for food and a week's forecast always finishes, which is tested by playing generated games.

## The rules

Whatever isn't marked as proved is only tested.

### Perches

Click or tap a trunk to hang a perch, and drag one to move it. The Perches tab does the same from a keyboard. Escape puts a held perch back, and flying the week hangs it where it is. A higher perch gathers more food, but is harder to reach.

A perch moves only when you aim at the forest or use the Perches tab, and it hangs where you aimed:

- A finger that begins on a perch, or within 16 px of its tray, drags it. One that sets off sideways from a trunk carries a perch, as a mouse does.
- Any other swipe up or down scrolls the page and changes nothing, even from a perch's slider. A touch that stops the page from coasting changes nothing.
- A double click or tap that closes a dialog or a notice counts as one press. For three quarters of a second, a click within 10 px of it, or a tap within 40, does nothing to what lay underneath.
- From 390 px up, the forest stays still while a perch is held or moved, whatever the larder and the advice say. The scroll bar always shows, so that it can't resize the forest.

### Gliding

**Proved:** An animal goes from the roost to each perch in turn, and home. It attempts only a glide that it estimates it can finish in that week's wind, and leaps from no higher on its own tree than it thinks it must. It climbs the gap exactly when it estimates that even the treetop is too low. The estimate comes from its own wings and its inherited nerve, so a wary animal underrates its glide and a bold one overrates it. Its real glide decides where it arrives, and only a bold animal ever lands below the perch or crashes in the ferns.

To climb a gap is to go down one trunk, across the ground and up the next. The paths on the forest show just what will happen, and a dashed red one touches the ground. The bars in the Flock tab show the year ahead, each in its own week's wind. Point at one, or Tab to them and use the arrows, for its week and its glide.

### Wings

The painter and the flight sums read the same list of vanes, so the wings drawn are the wings flown. Lift is the sum of the vanes' areas, with no allowance for overlap. Balance comes from how that area is spread from left to right, and between the arms and the legs. The animals are drawn far larger than life, so that their gaps show.

**Proved:** There's one vane for each feather that's present, and no others. Each is on its own side of the body, and is sized by its socket, its feather and the animal's genes. Each leg is flown on that week's wings. Working out a glide never panics, whichever feathers are present.

In the close-up, a chick with no feathers has no balance to show, and no feather that falls next. A socket that's picked in a molt order stays picked, with its caption, when the pointer leaves.

### Molting

**Proved:** Each socket holds at most one feather, since its type has no room for a second. An animal molts in its inherited order and at its inherited pace. Once it has left the nest, a molt starts by itself in its inherited week, and in no other. One that's still under way then goes on, and stands for the year's. No socket is skipped, or shed twice while another waits. A grown feather stays as it is until its turn comes. A chick's order names each of the 24 sockets once, which is also checked whenever an order is made or loaded.

"Molt now" in the close-up starts a molt early. It shows its gaps at once and goes on like any other, replacing all 24 feathers, weak or sound. The button is disabled during a flight. In mid-molt it's disabled too, and the close-up says why. A molt is over once its last feathers have fallen, even if their new ones are still growing.

**Proved:** Starting a molt costs exactly 6 food, and nothing is paid unless feathers fall. The first feathers fall at once, as many as the animal molts in a week. No time passes, and nothing else changes. It's refused in the nest, in the middle of a molt and with less than 6 in the larder, and a refusal changes nothing. Once an animal has lived through a week of play, it's refused for no other reason. That it can be started in a game's first week is only tested.

### Meals

Better meals grow longer feathers. Food is served in three rounds, each from the youngest to the oldest. First, each animal on Enough or Feast gets its whole need if that much is left, and is otherwise passed over. What's left goes to those that were passed over, up to their need, and to those on Lean, up to their half. Last, feasts are topped up.

**Proved:** Every growing feather grows on the meal that was served, whatever was planned. It becomes weak in a hungry week and in no other, and only three feasts give it the full length. The flock never eats more than there is, and the rest is stored until the larder is full. Nobody gets more than was planned, or less while there's food left. Nobody gets more than it needs while another that was meant to have enough goes hungry. No animal on Enough or Feast goes hungry if the food given to hungry animals that week would have fed it in full.

### Wind

**Proved:** Year 1 is calm. From Year 2, each season has one spell of two weeks in a row, from the east or from the west. They're breezes in Year 2, and gales after that. A week's wind depends only on the week and on the seed, a number that's drawn when the game starts. Flying, planning a meal, starting a molt, laying, hatching and releasing all keep the seed. The flock flies in these winds, and its year ahead lists them. A foretold spell comes in just the week that's named, with calm until then.

**Proved:** An east wind is against the flock for the 46 m out to the Redwood, and behind it on the way home. A west wind is the reverse. A meter against them counts as 1.25 m in a breeze and 1.5 m in a gale, and one behind them as 0.75 m and 0.5 m. Each part of a gap counts by its own half, and in calm air a gap is its true length. Every launch, landing and choice to climb goes by that length. The wings and what the perches gather are the same in any wind.

Crossing the ground costs the same in any wind. The spells' weeks and directions are luck, which no move or reload changes. "Fly the season" stops before each spell. The wind that will be flown is shown beside the date and under the bars, where an east wind's mark points left and a west wind's right. Arrows in the forest show the headwind and the tailwind. The flock is drawn going from left to right, so a headwind always blows to the left.

### The advice

**Proved:** The advice is for the first gap in which a flier touches the ground, in that week's wind. It tries heights on a copy of the game. If a height for the gap's far perch gets every flier across, it picks the nearest such height. A height that it picks for the near perch is the nearest that gets them across that gap and all the earlier ones. It calls a gap too wide only if neither perch has such a height.

The copy is this week's game with just that perch moved. If the far perch won't do, the advice offers a spare one, provided that a tree stands in the gap, and only then tries the near perch. The spare one may not be enough, and mending one gap may bring up the next. For a gap that's too wide, it says to try other trees. The roost can't be moved, and chicks in the nest don't count. While anyone is grounded, the larder's warning doesn't say to raise a perch, but may still say that the larder runs out next week.

### Breeding

In the Nest tab, a pair lays three eggs, and you hatch one. Nothing dies, so release an animal to make room. The pair stays as you left it until an animal comes or goes, a new game starts or the page is reloaded. It's luck which parent passes on each trait, such as a chick's color, and most molt orders mix the two.

**Proved:** Any two adults can pair, exactly when neither is hungry, the nest is empty and rested, the roost has room and the larder can pay. Each egg has one parent's nerve. Its feathers' length, its molt's pace and its molt's week are each close to one parent's. Its molt order starts like one parent's, and has the other sockets in the other's order. The chosen egg is the one that hatches, and a release loses only the chosen animal. Laying, hatching, releasing and planning a meal change nothing else in the game, except that hatching may meet goals.

### Goals

**Proved:**

- A week adds to an animal's run aloft exactly when every leg is a glide that ends clear of the ferns, however far it goes up a tree to leap. A gale week aloft also adds 1 to its gale count. A climb or a crash sets both to 0, and a chick starts with neither.
- The week that gives four chicks a run of 24 wins, and the one that gives four a gale count of 8 meets "Storm riders". No week, hatching or release meets either goal without those four.
- Flying meets "Off the ground" in the first week in which somebody flies and nobody touches the ground, and "A season aloft" in the sixth such week in a row, and no sooner. A chick in the nest counts neither way.
- A release meets no goal, and doesn't undo the animal's weeks on the ground. No week, hatching or release takes a goal away.

Hatching meets neither "Off the ground" nor "A season aloft". The other goals are for a perfect feather, a chick, a third generation and a long glide. The next goal's panel shows the four chicks that are furthest along. "Storm riders" can be met before the win, but until the win the panel stays on the earlier goals.

### Saving, and small screens

The game is saved in the browser after each change. Until a first game's first move, only its seed is kept, under "first_seed". A game that was saved before there was wind opens with every gale count at 0, and has "Storm riders" to meet too.

A saved game is checked against its types' rules when it's loaded. If it can't be read, a new one starts with a notice, whose button downloads the old text exactly as it was. The notice stays until it's dismissed or the page is left, and comes back on a reload only if no move has replaced that text. If another tab saves something unreadable, a page that has a game goes on with it, and shows no notice.

On a screen that's 390 px wide or more, the whole forest is in view. Its names and labels are in type of at least 10 px, with none over another. Where there's little room, a perch's label takes two lines and the names take two rows.

## Known limits

- Stet's pages are experimental, and this one has only been tried in Chromium, in one font. Coasting and the scroll bar have no test, since the tests' browser has neither.
- Sometimes no trees will do, and the advice doesn't know, since it tries one perch at a time on its own tree. After the first week above, with the meals left alone, no perches at all keep the whole flock up in Summer 6.
- An animal that molts one feather a week, like Fern, has just one week between yearly molts for "Molt now".
- That button's question doesn't warn that the molt may stand for the year's.
- The canvases go blank when the browser's graphics restart, and the trees don't come back until the next season or a reload.
- In forced colors the year ahead has no bars, and the selected name is hard to read.
- A bar's tip that's open as a flight lands keeps last week's figures.
- A question that's left open, such as "Release Pip?", acts on a new game from another tab.
- A reload during the winning flight skips the victory dialog, though the win is kept.
- A browser that's killed may lose the last minute of play.
- A save that's edited by hand may hold what no play could reach, such as two animals with one id.

## The code

Everything is in site/src:

- **rules/** has the game and its claims, with no vars or views. Start with game.stet.
- **advice.stet** puts the week's warnings and its remedy into words.
- **keeper.stet** holds the saved game, and makes every change to it.
- **perching.stet** moves perches, while **scrolling.stet** holds the page still.
- **flight.stet** flies a week or a season, and plays it back.
- **shown.stet** has the game that the views read, which differs from the saved one during a drag or a flight.
- **selection.stet** has the animal in the close-up.
- **double_press.stet** drops stray presses.
- **app.stet** and **views/** have the markup. There, woods.stet has the forest's canvases, and aiming.stet works out what a mouse or a finger means.
- **paint/** draws on the canvases.

A file's tests are beside it, and a large subject has its own, such as rules/molting.tests. They share the games in samples.tests and the page's steps in playing.tests. Spec functions, plain models and the tests' sums for pixels repeat the code on purpose, so never merge one with what it checks.

The page uses Stet's look, data table, tabs, dialogs, toasts, tooltips, list keys and icons, and extra/gestures to tell a tap from a swipe. It leaves out extra/zoomable, since the whole forest stays in view and a drag moves a perch, and widgets/shortcuts, since its only shortcut is Escape. The notice of an unreadable save is the look's alert and not a toast, since a toast goes away when its button is pressed.
