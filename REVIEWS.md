# Reviews

## 2027-01-08, of 2b780c3

One bug was found. Everything on the page was tried on the released site, in Chromium.

### Bug: while a link loads, it can erase another tab's move, or be lost itself

"A link never changes another night, or lowers a best score or a seal", and following one makes its market that night's. Both fail when another tab saves while the link's page is loading. No notice is given.

**Two links.** In a fresh browser, middle-click `?night=saturday&market=12` and then `?night=wednesday&market=12`, a tenth of a second apart, or open them together.

- Right answer: one tab has Saturday's market 12, the other has Wednesday's, and both are saved.
- What it did: one tab showed its night's **market 1**, with a plain address, and the save had only the other night. So the player is in a different market from their friend's.
- How often: loading the two 0 to 100 ms apart lost one in 40 runs of 40, 200 ms apart in 1 of 10, and 400 ms apart in none of 10. Of six links opened together, one for each night, only one or two were followed.

**A link and a win.** In one tab, play the ticket's case 3 as far as "Open the market?". Start loading `?night=saturday&market=12` in a second tab, and press "Open up" in the first 100 ms later.

- Right answer: Monday keeps its three lanterns and its seal of 5.
- What it did: the first tab said "You win the electrician's seal, with 5 spares left", and saved `"seal":5,"best":3`. Then the results went, the market was unopened again, and Monday's save had `"seal":null,"best":0`.
- How often: 15 runs of 16 with the press 40 to 160 ms after the load began, and none of 4 at 300 ms. With the link's tab slowed four times, it happened at 400 ms.

### Known gaps, for the owner to decide

README.md names each of these. They were tried, and could hurt a player.

- **One wrong letter in a saved field's name loses that field with no notice.** `"seak"` lost a seal of 5, `"bess"` lost three lanterns, and `"movez"` emptied the notebook. `"numbr"` replayed market 7's trials in market 1. A saved drawing that was one stall short was also dropped in silence, which README.md doesn't mention.
- **A tab from before seals drops them.** With such a tab open, one press of "Add a cord" in it removed the seal of 5 that Monday had from an earlier market.
- **A killed browser loses its latest moves.** A trial made two seconds before was gone, and its spare was back.
- **A reload at a link's "Leave this market?" forgets the link.** The old game is kept, but the link has to be found again.

### Tried, and nothing found

- **Check,** against a separate program that tries every tree and rating, on 4,997 notebooks from all six nights, 72 of them Saturday's. Most were proved or one trial short. Every answer and suggestion agreed.
- **Following Check's suggestions** with the real wiring drawn, on each night's first 500 markets. All were proved within the spares, in at most 36 trials.
- **Check's speed.** The slowest notebook that a new search found took 0.6 s on the page, even after 15 abandoned checks. It also answered with no worker, and a pending answer went on a change of night.
- **Links:** bad escapes, signs, blanks, huge numbers, a fragment, a background tab, Back, a link over a damaged save, and its question while another night is played. Copying on a plain http address pasted the right link.
- **Input:** odd typed ratings, a half-typed one before Check, Auntie, Undo and opening, keys behind dialogs and the menu, double clicks, and Undo during a drag. Full storage gives a warning.
- **Layout:** 70 random drawings at each of 1366 by 680 and 360 by 800, many with ten-digit market numbers. Nothing that's promised was out of view, and no control was covered.
