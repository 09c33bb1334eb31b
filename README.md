# Four Wings to Feather

A game about raising microraptors, which glide on the feathers of both their arms and their legs. Each week your flock goes round a lake, from its roost to the perches that you've hung and home again. Molting leaves gaps in their wings, and what they eat decides what grows back. You win when four chicks that you've hatched have each been off the ground for a year of 24 weeks.

It's a web page written in Stet. Stet's pages are experimental, and this one has only been tried in Chromium.

    stet run --watch    # serves the page
    stet prove          # proves the claims
    stet test           # runs the tests, some of them in Chromium

## Playing

- **Hang perches** by clicking a trunk, and drag them to move them. The Perches tab does the same from a keyboard. A higher perch gathers more food, but is harder to reach.
- **Choose meals** in the Flock tab. Feasts grow long feathers, and one lean week weakens every feather that's growing.
- **Fly the week.** The paths on the forest show just what will happen, and a red one touches the ground.
- **Breed** in the Nest tab, and hatch the best of three eggs. Release an animal to make room.

The game is saved in the browser after each change.

## The rules that it keeps

**Each socket holds at most one feather, replaced in that animal's inherited order.** A socket's type has no room for a second feather.

- Proved: an animal molts in the order in its genes, and no socket is skipped or shed twice while another waits. A grown feather stays as it is until its turn comes. A growing one becomes weak in a hungry week, and in no other. Crossing two orders gives the start of one, and then the rest as the other has them.
- Checked whenever an order is made or loaded: it names each of the 24 sockets once.
- Only tested: when a molt starts, how fast it goes, how long a feather grows, and that a chick's genes come from the chosen parents.

**An animal attempts only a glide that it estimates it can finish, and otherwise climbs.**

- Proved: on each leg of a journey, it leaps only from a height on its own tree that its estimate says is enough. It climbs exactly when the estimate says that the treetop is too low. Its real glide decides whether it arrives, and only a bold animal ever falls short.
- Only tested: the size of the estimate, that the legs go by the right perches, and that the picture follows them.

**The wings drawn are the ones used to calculate its flight.** A `Wings` holds only a list of vanes, which both the painter and the flight sums read.

- Proved: there's one vane for each feather that's present, and no others. Each leg of an animal's week is worked out from its own wings as they are that week.
- Only tested: the sizes of the vanes, the sums for lift and balance, and the painting. Page tests read back the pixels of every socket in the close-up, and the wingtips of an animal in the air.

**Food is shared fairly.**

- Proved: the flock never eats more than there is, and what it doesn't eat is stored until the larder is full. Nobody gets less than was planned while there's food left, and nobody gets more than it needs while another that was meant to have enough goes hungry.
- Only tested: what a perch gathers, what an animal needs, and that the portion it gets is the meal that its feathers grow on.

Breeding, the goals, the advice, saving and the controls are only tested. The tests also play whole games, to check that a careful keeper can win, that a careless one doesn't, and that a starved flock can recover. The proofs say nothing of a call that panics, and assume that working out a glide and planning a leg return.

## Where the brief was silent

- To climb a gap is to go down one trunk, across the ground and up the next. Climbing to a higher place to leap from counts as staying airborne.
- An estimate can be wrong. A wary animal underrates its glide and a bold one overrates it, so it lands below the perch or crashes in the ferns.
- Lift is the sum of the vanes' areas, with no allowance for overlap. Balance comes from how that area is spread from left to right, and between the arms and the legs.
- Any two adults can breed, and nothing dies.
- The animals are drawn far larger than life, so that their gaps show.

## The code

In site/src, rules/ has the game, with no vars or views. keeper.stet holds the game that's being played, paint/ draws on the canvases, and views/ has the markup.

The page uses Stet's look, data table, tabs, dialogs, toasts, tooltips and icons. It leaves out extra/zoomable and extra/gestures, since the whole forest stays in view and a drag moves a perch, and widgets/shortcuts, since its only key is Escape, to put a held perch back.
