# Reviews

The four bugs below have been fixed since, and so have the notebook in high-contrast mode and the toolbar on a laptop with touch.

## 2027-01-08, of 2b780c3

One bug was found. Everything on the page was tried on the released site, in Chromium.

### Bug: while a link loads, it can erase another tab's move, or be lost itself

"A link never changes another night, or lowers a best score or a seal", and following one makes its market that night's. Both fail when another tab saves while the link's page is loading. No notice is given.

**Two links.** In a fresh browser, middle-click `?night=saturday&market=12` and then `?night=wednesday&market=12`, a tenth of a second apart, or open them together.

- Right answer: one tab has Saturday's market 12, the other has Wednesday's, and both are saved.
- What it did: one tab showed its night's **market 1**, with a plain address, and the save had only the other night. So the player is in a different market from their friend's.
- How often: loading the two 0 to 100 ms apart lost one in 40 runs of 40, 200 ms apart in 1 of 10, and 400 ms apart in none of 10. Of six links opened together, one for each night, only one or two were followed.

**A link and a win.** In one tab, play the ticket's case 3 as far as "Open the market?". Start loading `?night=saturday&market=12` in a second tab, and press "Open up" in the first 100 ms later.

- Right answer: Monday keeps its three lanterns and its seal of 5.
- What it did: the first tab said "You win the electrician's seal, with 5 spares left", and saved `"seal":5,"best":3`. Then the results went, the market was unopened again, and Monday's save had `"seal":null,"best":0`.
- How often: 15 runs of 16 with the press 40 to 160 ms after the load began, and none of 4 at 300 ms. With the link's tab slowed four times, it happened at 400 ms.

### Known gaps, for the owner to decide

README.md names each of these. They were tried, and could hurt a player.

- **One wrong letter in a saved field's name loses that field with no notice.** `"seak"` lost a seal of 5, `"bess"` lost three lanterns, and `"movez"` emptied the notebook. `"numbr"` replayed market 7's trials in market 1. A saved drawing that was one stall short was also dropped in silence, which README.md doesn't mention.
- **A tab from before seals drops them.** With such a tab open, one press of "Add a cord" in it removed the seal of 5 that Monday had from an earlier market.
- **A killed browser loses its latest moves.** A trial made two seconds before was gone, and its spare was back.
- **A reload at a link's "Leave this market?" forgets the link.** The old game is kept, but the link has to be found again.

### Tried, and nothing found

- **Check,** against a separate program that tries every tree and rating, on 4,997 notebooks from all six nights, 72 of them Saturday's. Most were proved or one trial short. Every answer and suggestion agreed.
- **Following Check's suggestions** with the real wiring drawn, on each night's first 500 markets. All were proved within the spares, in at most 36 trials.
- **Check's speed.** The slowest notebook that a new search found took 0.6 s on the page, even after 15 abandoned checks. It also answered with no worker, and a pending answer went on a change of night.
- **Links:** bad escapes, signs, blanks, huge numbers, a fragment, a background tab, Back, a link over a damaged save, and its question while another night is played. Copying on a plain http address pasted the right link.
- **Input:** odd typed ratings, a half-typed one before Check, Auntie, Undo and opening, keys behind dialogs and the menu, double clicks, and Undo during a drag. Full storage gives a warning.
- **Layout:** 70 random drawings at each of 1366 by 680 and 360 by 800, many with ten-digit market numbers. Nothing that's promised was out of view, and no control was covered.

## 2027-01-08, a second review, of 0a2836e

Three more bugs were found, and none of them loses data. The code hasn't changed since the review above, so its bug stands too. The page was tried on the released site, in Chromium, and touch was emulated.

### Bug 1: on a stalled connection, Check gives no answer

In a fresh browser, load the page and press Power on. Then have the server accept requests and not answer them, as on a poor mobile signal, and press "Check my drawing" for the first time.

- Right answer: "Not proved yet. Try Noodles, Ices, Popcorn and Arcade." README.md says that "an answer comes within five seconds", and that Check runs on the page's own thread if its worker can't be loaded.
- What it did: it still said "Checking…" after two minutes, with no notice. Once the server answered new requests again, another press did nothing for the 15 s that it was watched. A check after changing the drawing took 20 s, and so did one after a reload.
- With replies that were only 12 s late, the answer took 12 s. It came at once if the connection was dropped, if the reply was a 404 or a sign-in page, or if Check had answered before the stall.

### Bug 2: on a touch phone, a long market number pushes things out of view

At 360 by 800 **with touch on**, follow `?night=saturday&market=4294967295`, which is the ticket's case 7.

- Right answer: "nothing is pushed out of view", and all that's in view in market 1 stays in view.
- What it did: the title broke into "Black / out / at the / Night Market", and the page below it moved down 33 px. The hint under "Your drawing" ended at 813 px and lost its last line, where in market 1 it ends at 780. With one cord plugged into another, Undo and "Add a cord" ended at 821 px and were cut in half, where in market 1 they end at 787.
- The title starts to wrap at seven digits, and breaks in two from eight. The number, the stalls, the drawing and Check all stayed in view.
- This is with the title in DejaVu Serif, the only one of its named fonts that was at hand. It doesn't happen in the narrower Liberation Serif. No real phone was tried.

### Bug 3: an address that has a user name and password gives a blank page

Serve the site behind HTTP basic authentication, and send a friend `http://user:password@HOST/?night=friday&market=9`.

- Right answer: Friday's market 9, since "anything else in the address is ignored".
- What it did: the page was empty, with no message, and a reload didn't help. The console had an uncaught `SecurityError`.
- It's the same with no link on the end, and on a server that asks for no password. The address works with the name and password taken off, and the page's own copied links never have them.

### For the owner to decide

- **In high-contrast mode, the notebook doesn't show which stalls went dark,** except in the current row. On Wednesday's market 1, try Goldfish, Grill, Boba and Karaoke, and then flip a switch. All four look alike in that row, though only Grill stayed lit. Nothing promises this mode.
- **At 1366 by 680 with touch on,** the toolbar covers the lowest 6 px of the generator under a chain of three cords. README.md says "uncovered", but its rating can still be read.
- **A link's question goes without a word if another tab flips one switch in that night,** and the link is forgotten. Such a flip also empties Undo. README.md names both.
- **On a phone, "That link names no market" covers "Open the market"** until it's dismissed. README.md names this too.

### Tried, and nothing found

- **The whole page against a separate model,** after each of about 5,200 random actions with 61 openings, by mouse and keys at 1366 by 680, and by touch and keys at 360 by 800, 320 by 568, 800 by 360 and 820 by 1100. It compared the stalls, spares, sorted notebook, plugs, loads, ranges, visitors, Auntie and lanterns, through Undo, changes of night, deals, links and reloads. It didn't model seals or Check's search.
- **Keys and fingers:** held keys, a held Enter at each question, modifiers, moving plugs by keyboard alone, two fingers dragging, quick taps, and a tap after a half-typed rating.
- **The browser:** coming Back to a cached page or waking a frozen tab after another tab's trial, storage that's blocked, cleared, or full and then freed, a large default font, and real audio that's turned off from another tab.
- **Size:** 15,000 markets of Thursday to Saturday were dealt with no panic. The costliest, Saturday's 3356, took 0.8 s to show, or 3.4 s with the processor slowed four times. A notebook of 109 trials stayed usable.
