# Blackout at the Night Market

This is a puzzle game for the browser. Nobody remembers how the night market was wired to its one generator, so you switch stalls on and blow fuses on purpose to find out. Then you draw the buried cords, and open the market with the busiest lineup that they can carry.

There are six nights, from four stalls and one cord to eight stalls and four cords, and each can deal new markets. The **?** button explains the game and its keys.

## Running it

The page is written in Stet, and needs Node 22.15 or later.

    stet run --watch    # serves the page at http://127.0.0.1:8080
    stet test           # runs the tests; --scripts adds those in test/, which need Python
    stet prove          # proves the claims
    stet release        # writes the site to site/dist

A first visit opens on Monday's market 1. Here is how to win it.

1. Switch on just the stalls in each row, and press **Power on**.

   | Stalls | What the page says |
   |-|-|
   | All four | Noodles, Popcorn and Arcade went dark, and 1 fuse blew. |
   | Ices and Arcade | Everything held at 10 A. |
   | Popcorn and Arcade | Everything held at 7 A. |
   | Noodles, Ices and Popcorn | Everything went dark, and 1 fuse blew. |

2. Press **Add a cord**, and drag the plugs of Noodles, Popcorn and Arcade onto it. Set its fuse to 7, and the generator's to 10.
3. Press **Check my drawing**. It says "Proved. Every possible wiring has these blackouts."
4. Leave just Ices and Popcorn on, press **Open the market**, and then **Open up**. You win three lanterns and the electrician's seal, with 5 spares left.

## The rules

Those marked **Always** must hold whatever else changes.

### Fuses and trials

- **Always:** Loads and ratings are whole numbers. A fuse blows only when its load exceeds its rating, and those farthest from the generator are checked first.
- A blown fuse takes its stalls off the load of those nearer the generator. Only stalls that are on go dark.
- A trial shows which stalls went dark and how many fuses blew. It needs one spare in hand, and each blown fuse takes one while any are left.
- For two spares, Auntie adds a trial that the drawing gets wrong. She only answers someone who has two, and takes nothing if the drawing is right or the notebook already contradicts it.
- Every market is fair: a patient player can win it within the night's spares, however many free trials that takes.

### The drawing and Check

- **Always:** Until the opening, ranges, answers, suggestions and all that's said of a lineup depend only on what the player can already see.
- The player is told how many cords are buried. A drawing may have up to four, with ratings from 1 to 99. A typed rating counts only on Enter or on leaving its field, so a reload before then loses it.
- A drawing *fits* a trial if it has the same dark stalls. Once there's a trial, each fuse shows the lowest and highest rating at which the drawing would fit them all, with all else unchanged, or that none would.
- A wiring is *possible* if it has no more cords than are buried, has ratings from 1 to 99, and gives every trial and tip its dark stalls and its count of blown fuses. A drawing is *proved* when every possible wiring has the same dark stalls as it, for every lineup.
- Check is free, and works until the opening. It names the earliest trial that doesn't fit, or else suggests a lineup on which a possible wiring differs, and sets the switches to that. Otherwise the drawing is proved.
- It suggests the heaviest lineup in doubt that the drawing says holds, or else the lightest in doubt, even with no spare left. With the real wiring drawn from the start, its suggestions prove each night's first ten markets within the spares and 40 trials.
- **Always:** A proved drawing is accepted, a suggestion is never in the notebook, and Check changes nothing but the switches.
- **Always:** Check answers within five seconds, whether the connection is slow, stalled or gone. The page stays usable meanwhile.
- An answer, given or pending, goes when the drawing, notebook, night or market changes, but outlasts a flip in any tab. "Open the market?" drops one that's pending.

### Opening and prizes

- Beside the button and in its question, a lineup "brings" its visitors if the notebook shows that it held, and "blows a fuse" if it blew. Any other "would bring" them if it holds. The results give no count for an opening that had a blackout.
- Opening takes no spare, may use a lineup that blew, and can't be undone. It wins a lantern for an accepted drawing, one for staying lit, and one for the most visitors possible with no blackout. Each stall's crowd is shown, and a tie wins.
- **Always:** A drawing is accepted if it gives the real wiring's dark stalls for every lineup.
- The results say whether the drawing was proved. With three lanterns, that wins the seal, which bears the number of spares left, even 0.
- **Always:** Each night keeps its best score and its highest seal. Neither is lost, lowered or made up.

### Markets and links

- A market's number is shown with its night, before and after the opening. The first is 1, dealing goes on to the next, and 0 follows 4294967295.
- Dealing or following a link starts a market with an empty notebook, the starting drawing and all its spares, and keeps only the night's prizes. Both ask first if the old market is unopened and has a trial or a changed drawing. A market that was left can be played and won again.
- "Copy a link to this market" copies the page's own address with just `?night=wednesday&market=12` on the end, and says so. If the browser won't copy it, the page shows it.
- A link goes to its night, and shows it as it stands if it's at that market already. Any question is asked there, and after a no the player stays in that game.
- A link's night is its name in lower case, and its number is in digits, from 0 to 4294967295. Leading zeros are allowed, the first of a repeated part counts, and the rest of the address is ignored. If it has only one of them, or either is wrong, a notice says that the link names no market, and the page opens as usual. Either way the address becomes plain, and adds no step for Back.
- An address with `user:password@` opens as it does without, and a copied link never has them.
- **Always:** A link gives everyone the same market, tells nothing of its wiring or of the sender's play, and changes no other night.

### Saving and tabs

- Every move is saved in the browser, with a key for each night's game and one for each prize. If that fails, a notice says so until a later move saves it all.
- A saved score that isn't from 0 to 3 counts as 0, and a saved seal that isn't from 0 to the night's spares counts as none.
- A reload stays in the night that its tab last played or chose. A new tab opens in the night that any tab last changed to. Picking the night that's already showing doesn't change where a new tab opens.
- Tabs share each night. When one changes it, the others follow, forget their Undo and withdraw any question. A tab that has missed a change drops its next move and catches up.
- **Always:** Whatever the timing, nothing that a tab does to one night costs another night a move, a market or a prize. If two change the same night at once, one change may give way, but both then show the same game.

### Damaged saves

- **Always:** Damage to one night never costs another a trial, a drawing or a prize.
- A night whose game can't be read starts afresh, with its prizes. A missing or misspelled field takes its default, if it has one, and isn't damage.
- A notice tells of damage, whether it's found on loading or arrives later. It names each night that starts afresh, if the name can be read, and says that the week does if no night can be.
- Dismissing the notice saves nothing, so it's back after a reload, or for different damage. A move in any night ends it, and keeps the latest damaged text under `night-market.week.unread`. Choosing a night isn't a move. A link's new market is, but leaves the notice up in its tab until the next move or a reload.

### Saves of earlier versions

- **Always:** Every save of an earlier version opens as it did, sound or damaged, with the same notices.
- Those versions saved the whole week under one key. This *old week* is never written, and supplies each night until that has a game of its own.
- A night in it is still read when the JSON around it is broken or cut short, if its own text is as the page wrote it.
- A market that was opened before there were seals wins its seal too.

### Screens and sound

These hold with a mouse or a touch screen.

- At 1366 by 680, with chains of up to three cords, Power on, the stalls, the drawing, its ranges, Check and its answer are in view together, readable and uncovered. So are the stalls and the wiring once it's dug up.
- At 360 by 800, with chains of up to two cords, the stalls, the drawing, Check, its answer and how many trials fit are in view together.
- At both sizes the market's number can be read whole, and never pushes anything down or splits a word of the title.
- With forced colors, light or dark, each row of the notebook tells apart a stall that was off (blank), lit (bright) or dark.
- With Sound off, the page is silent.

## Limits

- Stet's pages are experimental, and this one has only been tried in Chromium. Touch and forced colors were emulated, and no real phone was tried.
- A browser that's killed can lose its last minute of moves. Nothing stops a player from editing their own save.
- If two tabs change a night before either hears of the other, the later change silently replaces the earlier, though prizes stay. That window lasts a few milliseconds, or as long as one is loading or busy.
- A tab that's still running a version with the old week doesn't see this version's moves. Its own count only in nights where this version has made none, though its prizes count in all. One from before seals drops those that earlier versions saved, and only those whose markets are still open are won again.
- A link is followed once, as the page loads. If its question is declined or withdrawn, or the page is reloaded first, it has to be followed again.
- Check took about 0.1 s on Saturday, and 1.5 s for the slowest notebook that was found. If its worker hasn't started within half a second, it runs on the page's own thread, and presses wait for it.
- Settling the seal adds about 5 ms to opening or resuming a finished Saturday, and 0.4 s for the slowest notebook.
- On a laptop, the booths shrink for a deep drawing. At 1366 by 680, a chain of four cords needs scrolling, and so does a chain of three that's dug up, to get past the results.
- On a phone, the booths shrink once a cord is plugged into a cord, and the line on what the drawing predicts may need scrolling to. With touch, Sound and ? are 36 px wide and not 44.
- On a phone, a notice covers the foot of the window until it's dismissed, or for five seconds if it's "Link copied."

## What's proved

These hold for every market, wiring and lineup, whenever the code gives an answer.

- **Blackouts.** A trial's dark stalls and blown fuses follow the farthest-first rule, which brief.stet states apart from the code. No fuse is left overloaded, and something goes dark exactly when a fuse blows.
- **The drawing.** No edit makes a loop or a loose plug, and each does only what it says. A rating is in a fuse's range exactly when it would fit every trial.
- **The verdict.** A drawing is accepted exactly when it has every real blackout, and otherwise a lineup that it gets wrong is named. Each lantern is won exactly by its rule.
- **The night.** The notebook holds only true results, with no lineup twice. Trials and Auntie are allowed and paid for exactly by their rules. No move, even one that's added later, changes the buried market, alters a trial, gives a spare back or does anything after the opening.
- **Visitors.** What a lineup is expected to bring goes by the notebook and the stalls' crowds alone. One that's promised its crowd stays lit, and one that's said to blow does.
- **Check.** Its answer depends only on what the player can see. It names the earliest trial that doesn't fit whenever there is one, and never rules out the buried wiring.
- **Prizes.** The seal is won exactly when there are three lanterns and Check would say "Proved", so it relies on Check's search. Saving a game or changing the market keeps the night's prizes, and makes none up.
- **Markets and links.** A market has its night's stalls, cords and depth, and starts the same for everyone. A link names a market exactly when it has that night and number.
- **Resuming.** A saved game comes back just as it was, if its lineups had only that market's stalls and the page's version is the same.
- **Saving.** Whatever other tabs have written meanwhile, a move's writes leave other nights alone, give its prizes their keys and remove no such key. A night never shows less than its keys have. A save is refused exactly when the tab can see that the night has changed. With no write between, the night reads back and its damage is no longer reported, so long as its JSON reads back.
- **The old week.** A night with no keys of its own has just the game and prizes that were read from it. One that can be read whole, and has a night, is taken as it is, even if it was altered. Once any other is split into nights, exactly those that can be read are kept, and dropping one counts as damage.
- **The page.** It only opens a market after a yes, or to resume one. Dealing and links only replace a game that's under way after a yes. Only `background.run` asks for a worker, and one function sends every note, exactly when Sound is on. These rely on Stet's experimental model of pages, and don't stop new code from replacing a game or making a sound some other way.
- **No slips.** No index, range or sum goes out of bounds in the files that say `must only panic explicitly`.

## What's only checked or tested

- **Fairness is checked on every deal.** A solver that sees only what a player would must find an accepted drawing with three spares left. That the solver is right, and that dealing ever ends, are only tested.
- **Check's search is checked on every call.** A suggestion needs a confirmed rival wiring, and "Proved" needs an accepted drawing, or else Check panics. That it misses no wiring is tested against every wiring of three to five stalls, and with rivals planted on eight. The order of its suggestions is tested too, and its speed was measured by hand.
- **That brief.stet says what SPEC.md means** can't be proved, so blackouts are also tested against a separate model.
- **That a number deals the same market in every version** is tested on 101 markets of each night.
- **The browser's storage** is only tested: the keys' names, the JSON, failed saves, splitting a damaged old week, listing seals from before there were any, and the notices. So is that racing tabs end up with the same game.
- **The rest of the page** is only tested: its controls, words and figures, following and copying links, Undo, what's in view, and that nothing else panics. Tests win all six nights, and play the example above.
- **Real tabs, a bad connection, forced colors and passwords** are tested in Chromium, by the scripts in test/. The speaker and a refusal to copy are fakes, and no test watches the animations.

## Reading the code

It's all in site/src. Read it in this order.

1. **The puzzle** is in fuses.stet, wiring.stet and market.stet. game.stet plays one night, evidence.stet is Check, and nights.stet deals the markets.
2. **The page** starts in app.stet, and play.stet holds the night that's being played.
3. **Saving** starts with progress.stet, which is what's kept of a night. save_keys.stet names the keys, snapshot.stet reads them, writes.stet says what a move writes, and saving.stet talks to the browser. damage.stet finds damage, and damage_notice.stet tells of it.
4. **Earlier versions' saves** are handled by old_week.stet and late_seals.stet, which can wait until you need them.

The tests are in the .tests files. Their shared helpers are in player.tests (a player's steps), stored.tests (saves), harms.tests (damage), screens.tests (layout), samples.tests and trees.tests. Keep brief.stet, model.tests and the spec functions apart from the code that they check.

A saved night is only a market's number and the moves made in it. So a change to how markets are dealt, or to a night's spares, needs new storage keys, as known_markets.tests explains.

The page uses Stet's look, icons, dialog, menus, tabs, toasts, tooltips, shortcuts, extra/undo and extra/sortable. The notebook has extra/data_table's sorting under its own markup, since the stock table was too wide and its cards were hard to compare. It leaves out extra/tree_view, because cords hang from stalls and aren't an outline, and extra/zoomable, because the diagram fits a phone. Toasts are only for saves and links, since the game's news stays on the switchboard.
