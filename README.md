# Blackout at the Night Market

Nobody remembers how the night market was wired to its one generator. Blow fuses on purpose to find out.

1. **Pick stalls and press Power on.** The notebook records which went dark. A lineup that holds is free, and each blown fuse takes a spare.
2. **Draw the wiring** under the street. Add cords, drag plugs onto them (or press a plug and then a box), and set each fuse. The notebook ticks each trial that your drawing fits, and each fuse shows the ratings that would fit.
3. **Check your drawing** (K). It's free, and says whether the notebook proves it, or what to try next.
4. **Open the market** with the lineup that brings the most visitors. You win a lantern for the drawing, one for staying lit and one for the busiest lineup. All three with a proved drawing win the electrician's seal. Then the real cords are dug up.

There are six nights, from four stalls and one cord to eight stalls and four cords, and each can deal new markets. Every market has a number, and the list of nights copies a link to it for a friend. The **?** button has the rules and the keys. Progress is saved in the browser.

It's written in Stet, whose pages are experimental, and has only been tried in Chromium. It needs Node 22.15 or later.

    stet run --watch    # serves the page
    stet test           # runs the tests, and with --scripts those in test/, which need Python
    stet prove          # proves the claims
    stet release        # writes the site to site/dist

## The rules

From the brief:

- Loads and ratings are whole numbers, and a fuse blows only when its load exceeds its rating.
- Fuses farthest from the generator are checked first.
- Any drawing that gives the same blackouts as the real wiring is accepted.

Settled by the owner:

- If the save is damaged, every night that can be read carries on as it was, with its best score, and one that can't starts afresh. Damage to one night never costs another a trial, a drawing or a lantern.
- A notice tells of the damage, and can be dismissed. It names each night that starts afresh, if its name can be read, and says that the week does if no night can be. There's none on a first visit, for a sound save, or once a move has replaced the damaged text. Damage that arrives while a tab is open is treated the same way.
- A lineup is only said to bring its visitors if the notebook shows that it held. If the notebook shows that it blew, the page says that it blows a fuse and promises no visitors, though the market can still open with it. Otherwise the page says how many it would bring if it holds.
- Until the opening, what the page says of a lineup depends only on what the player can already see.
- At 1366 by 680, with chains of up to three cords, Power on, the stalls and the whole drawing are in view together, readable and uncovered. Once it's dug up, so are the stalls and the whole wiring.
- With forced colors on, light or dark, every row of the notebook tells apart a stall that was off (blank), one that stayed lit (bright) and one that went dark.
- With Sound off, the page is silent.
- A typed rating counts only on Enter or on leaving its field, so a reload before then loses it.
- A market is fair if a patient player can win it within the night's spares, however many free trials that takes.
- Once there's a trial, each fuse in the drawing shows the lowest and highest rating at which the drawing would fit every trial, with all else unchanged, or that none would.
- A wiring is *possible* if it has no more cords than are buried, has ratings from 1 to 99, and gives every trial and tip its dark stalls and its count of blown fuses. A drawing is *proved* when every possible wiring gives the same dark stalls as it does, for every lineup.
- Check my drawing is free, and works until the opening. It names the earliest trial that the drawing doesn't fit, or else suggests a lineup on which a possible wiring differs from it, and sets the switches to that. Otherwise the drawing is proved. It changes nothing else.
- An answer comes within five seconds, while the page stays usable, whether the connection is slow, stalled or gone. Given or pending, it goes when the drawing, notebook, night or market changes.
- A drawing that's called proved is always accepted, and a suggested lineup is never in the notebook. Ranges, answers and suggestions depend only on what the player can already see.
- With the real wiring drawn from the start, trying each suggestion proves it within the spares and 40 trials, on each night's first ten markets.
- The results say whether the drawing was proved. With three lanterns, that wins the electrician's seal, which bears the number of spares left, even 0.
- Each night keeps its highest seal, which survives all that a best score does. None is lost, lowered or made up. A saved seal that isn't from 0 to the night's spares counts as none. A market that was opened before there were seals wins its seal too.
- At 1366 by 680, the ranges, Check and its answer are in view with the rest. At 360 by 800, with chains of up to two cords, the stalls, the drawing, Check, its answer and how many trials fit are in view together.
- All that has to be in view at either size is so with a touch screen too.
- The market's number is shown with its night, before and after the opening, and can be read whole at both sizes. It never pushes anything down or splits a word of the title. A night's first market is 1, and dealing goes on to the next number.
- "Copy a link to this market" copies the page's own address with `?night=wednesday&market=12` on the end, and nothing else, and says so. If the browser won't copy it, the page shows the link instead.
- Following a link goes to its night and makes its market that night's, with an empty notebook, the starting drawing and all its spares. A night that's at that market already is shown as it stands. A market that was left can be played again this way, and wins lanterns and seals like any other. The address then goes back to the plain one, and adds no step for Back.
- A link's night is its name in lower case, and its number is in digits, from 0 to 4294967295. If it has only one of them, or either is wrong, a notice says that it names no market, and the page opens as it would have without it. Anything else in the address is ignored.
- An address with `user:password@` in it opens just as it does without, and a copied link never has them.
- A link gives everyone the same market, and tells nothing of its wiring or of the sender's play. It never changes another night, or lowers a best score or a seal.
- Whatever the timing, what one tab does to a night never undoes what another did to a different night. If two change the same night at the same instant, one change may give way, but both then show the same game, and no best score or seal is lowered.
- Every save of an earlier version opens as it did, sound or damaged, with the same notices.

Decided here, where the brief is silent:

- A blown fuse takes its stalls off the load of those nearer the generator. Only stalls that are switched on go dark.
- A trial shows which stalls went dark and how many fuses blew. A drawing is judged on the dark stalls alone.
- "Busiest" means the most visitors with no blackout. Each stall's crowd is shown, and a tie wins.
- The player is told how many cords are buried. A drawing may have up to four, with ratings from 1 to 99.
- A trial needs one spare in hand, even if it goes on to blow several. Opening needs none, and can't be undone.
- "Open the market?" speaks of visitors by the same rule as the line beside its button. The results give no count of visitors for an opening that had a blackout.
- For two spares, Auntie adds a trial that the drawing gets wrong. She only answers someone who has two, and takes nothing if the drawing is right or the notebook already contradicts it.
- Check suggests the heaviest lineup in doubt that the drawing says holds, and otherwise the lightest in doubt. It still names one when there's no spare left to try it.
- Flipping switches, in any tab, leaves an answer standing. Asking "Open the market?" drops one that's pending, which would change the lineup behind the question.
- Dealing a new market asks first if the old one is unopened and has a trial or any change to its drawing. Only the night's best score and highest seal are kept. A saved score that isn't from 0 to 3 counts as 0.
- A link to another market asks first in just the same cases, since leaving can't be undone. It asks at the link's night, over the game that would be lost. After a no, the player stays in that game.
- A link's number may have leading zeros, and if it gives a night or a market twice, the first counts. One that names no market also leaves a plain address. The market after 4294967295 is 0.
- A night in the old week still counts as readable when the JSON around it is broken or cut short, if its own text is as the page wrote it. A field that's missing or misspelled takes its default, if it has one, and isn't counted as damage.
- Dismissing the notice saves nothing, so it comes back after a reload, or for different damage. Choosing a night isn't a move. A move in any night sets all damaged text aside, and the latest is kept under `night-market.week.unread`. A link's new market does so too, but leaves the notice up in its tab until the next move or a reload.
- Each night's game is saved under a key of its own, and so is each prize (saves.stet). So a night whose game can't be read starts afresh with its lanterns and seal. The week that earlier versions saved whole is never written, and supplies each night until that has a game of its own.
- A reload stays in the night that its tab last played or chose. Any other tab opens in the night that a tab last changed to. Picking the night that's already showing doesn't change where a new tab opens.
- Tabs share each night. When one changes it, the others follow, forget their Undo and withdraw any question. A tab that has missed a change drops its next move and catches up.

## Limits

- Saves are in the browser's local storage, so a browser that's killed can lose its last minute of moves.
- On a laptop, the booths' pictures shrink to make room for a deep drawing. At 1366 by 680, a chain of four cords still needs scrolling, and a chain of three that's dug up comes into view once the top of the results is scrolled away.
- In Chromium on the development machine, Check takes about 0.1 s on Saturday, and up to 1.5 s for the slowest notebook that a search for them found. If its worker hasn't started within half a second, as on a poor connection, it runs on the page's own thread, and presses wait for it.
- The opening settles the seal at once, so that no reload can lose it. That adds about 5 ms to opening or resuming a finished Saturday, and 0.4 s for the slowest notebook that was found.
- If two tabs change the same night before either hears of the other, the later change replaces the earlier, with no notice. That takes a few milliseconds, or as long as one of them is loading or busy. If an opening gives way, its lanterns and seal stay.
- A tab that's still running a version that saved the week whole doesn't see this version's moves. Its own count only in nights where this version has made none, though its lanterns and seals count in all. One from before seals drops all those that earlier versions saved, when it saves. Those whose markets are still open are won again.
- On a phone, the booths shrink once a cord is plugged into a cord. The line on what the drawing predicts is below its buttons, and may need scrolling to.
- A link is followed as the page loads, and then forgotten. If its question is declined or withdrawn, or the page is reloaded first, it has to be followed again.
- On a phone, a notice lies over the foot of the window until it goes. "Link copied." takes five seconds, and the others wait to be dismissed.
- A player can edit their own save, to refund spares or claim lanterns or seals. That doesn't matter, and nothing stops it.

## What's proved

These hold for every market, wiring and lineup, whenever the code gives an answer. The files are in site/src.

The proofs about saving cover which keys a move writes, and what any set of keys means. Passing them to and from the browser's storage, trying again after a failed save and showing the result are only tested.

- **Fuses** (fuses.stet). A fuse blows exactly when the stalls still drawing through it exceed its rating. A stall goes dark exactly when it's on and one of its fuses blew. No fuse is left overloaded, and nothing goes dark if every load is within its rating.
- **A trial** (market.stet). Its dark stalls and its count of blown fuses are those of the farthest-first rule, which brief.stet states separately. Something goes dark exactly when a fuse blows.
- **The tree** (wiring.stet). Tracing a stall back to the generator follows its cords. Each fuse is checked once, farthest first. No edit makes a loop or a loose plug. Moving a plug, adding a cord and setting a rating each do that and nothing else. Removing a cord hands its plugs to the outlet that fed it, and leaves the rest alone.
- **The verdict** (market.stet). A drawing is accepted exactly when it has the real blackout for every lineup, and otherwise the verdict names a lineup that it gets wrong. A lineup is the busiest exactly when it stays lit and none that stays lit brings more visitors. Each of the three prizes counts as one lantern.
- **The night** (game.stet). The notebook holds only true results, with no lineup twice. Until the opening, a new lineup is recorded exactly when a stall is on and there's a spare in hand, and each fuse that it blows takes a spare while any are left. The spares are the budget less what the notebook cost, and never below zero. Redrawing changes only the drawing, and opening only adds the verdict and whether the drawing was proved.
- **Every move** (game.stet), which is any method of Game, even one that's added later. None changes the buried market or the budget, alters an earlier trial or gives a spare back. Once the market is open, none changes anything.
- **A lineup's visitors** (game.stet). Whether a lineup brings its crowd, blows a fuse or would bring its crowd if it holds is settled by the notebook and the stalls' crowds alone. One that's promised its crowd really stays lit, and one that's said to blow really does. Putting that into words is only tested.
- **Auntie** (game.stet). Until the opening, she answers exactly those who have two spares. A paid tip is a lineup that the drawing gets wrong, goes in the notebook, and takes exactly two. She only approves a right drawing, and takes nothing for that or if the notebook already contradicts the drawing.
- **Ranges** (ranges.stet). A rating is in a fuse's range exactly when setting it would make the drawing fit every trial.
- **Check** (evidence.stet, game.stet). Its answer depends only on the stalls, the count of buried cords, the notebook and the drawing. It says that the drawing doesn't fit exactly when it gets a trial wrong, and names the earliest. The buried wiring always counts as possible. "Proved" and "Not proved yet" come from a search, which is only checked and tested, as the next section says.
- **The seal** (game.stet, progress.stet). An opening wins it exactly when it has three lanterns and Check would say "Proved", so it relies on that search too. It bears the spares left. Saving a game, dealing or following a link keeps the higher of the night's seal and that game's, and makes none up. A saved seal counts exactly when it's from 0 to the night's spares.
- **Dealing** (nights.stet). A market has its night's number of stalls and of cords, and its longest chain has the night's depth.
- **Links** (links.stet, progress.stet). A link names a market exactly when it has that market's night and its number in digits. One that has either part is never ignored. When a night changes to a market, that market starts afresh and the same for everyone, and the night keeps its best score. Writing and reading the address, going to the link's market and leaving other nights alone on the way are only tested.
- **Resuming** (progress.stet). A saved game comes back just as it was, if its lineups had only that market's stalls and the page's version is the same. A score that's won is kept, into the next market too, and none is made up.
- **Tabs** (saves.stet). Whatever other tabs have written meanwhile, saving one night leaves every other night's game, lanterns and seal as they are. It gives its own lanterns and seal their keys, no save removes such a key, and a night never shows less than its keys have. A save is refused exactly when the tab can see that the night has changed. With no other tab's write between, the night reads back as it was saved, and the notice of damage ends, so long as its JSON reads back, which is only tested. So is that each key has its own name.
- **An earlier version's save** (saves.stet, salvage.stet). A night that has no keys of its own has just the game and the prizes that were read from the old week. An old week that can be read whole, and has a night, is taken as it is, so damage that leaves it readable isn't noticed. From any other, exactly the nights that can be read are kept. It counts as damaged exactly when a night can't be read or the list of them is broken. Splitting the text into nights, noticing a broken list, naming the lost nights and showing the notice are only tested.
- **Asking first** (app.stet). The page only opens a market after a yes to "Open the market?", or to resume one that was open. Dealing and links only replace a market after a yes to "Leave this market?", unless its game is finished or just as it was dealt. No claim stops new code from replacing a game some other way. This relies on Stet's experimental model of pages.
- **Workers** (app.stet). Only `background.run` asks for a worker. That it gives up on one in time is only tested.
- **Sound** (sound.stet, app.stet). One function sends every note to the speaker, and does so exactly when Sound is on. No claim stops new code from going around the speaker to the browser's audio.
- **No slips in the rules.** No index, range or sum goes out of bounds in the code of lineup.stet, stalls.stet, fuses.stet, wiring.stet, market.stet, game.stet, evidence.stet or ranges.stet.

## What's only checked or tested

- **Each market is checked as it's dealt** (nights.stet). A solver that sees only what a player would (survey.stet) has to find an accepted drawing with three spares left. It makes more free trials than a person would care to. That the check is right is tested, by having the solver win each night's markets under the game's own rules. Each survey is proved to end, but that dealing ever finds a market is only tested.
- **Check's search is checked on every call** (evidence.stet, game.stet). A lineup is only suggested once the game's own rules confirm a possible wiring that differs on it, so it's never in the notebook. A drawing is only called proved once it's confirmed to be accepted. If either failed, Check would panic and give no answer.
- **That the search misses no possible wiring** is only tested (rivals.tests): against trying every wiring on streets of three to five stalls, and with rivals planted on eight stalls and four cords. So are the order of its suggestions, and that they prove each night's first ten markets within the spares and 40 trials (evidence.tests). Its speed was measured by hand.
- **That a number deals the same market in every version** is tested on 101 markets of each night (known_markets.tests), and by loading a week as the first version saved it (play.tests).
- **That damage to one night costs no other** is tested with a character lost, changed or added at every place in an old week, with one cut short at every length (salvage.tests), and on the page with ten kinds of damage to each night of one, and fourteen to a night's own key (damage.tests).
- **Tabs that act at the same moment** are tested with every kind of move, each on its own copy of the storage (tabs.tests), and with real tabs that load links (test/tabs.py). That both tabs end up showing the same game is only tested.
- **A bad connection, forced colors and an address with a password** are tested in Chromium, by test/stalled.py, test/contrast.py and test/password.py. The colors and the touch screen are emulated, and no real phone was tried.
- **That brief.stet says what the brief means** can't be proved. The blackouts and blown fuses are also tested against a recursive model (model.tests), on up to eight stalls and four cords.
- **Following and copying a link** are tested on the page (sharing.tests, damage.tests): the address and Back, the notices, that a night that's at the market already is left alone, that other nights and prizes are kept, and what's copied. The tests' refusal to copy is a fake, and a real one was tried by hand in Chromium.
- **The rest of the page** is only tested: that each control makes the right move, its words and figures, that they give nothing away before a trial, the diagram's layout, dragging, keys, Undo, storage, keeping a best score and a seal from one market to the next, the seals of older saves, that an answer goes when it should and moves only the switches, two tabs, that a yes is about the game that's there now, fitting a phone and a laptop with a mouse or touch, and that no control is covered. Page tests play and win all six nights.
- **That nothing else panics** is only tested.
- **That a flip, a trial that holds and a blackout each start a sound,** and none does with Sound off, is tested with a fake speaker (sound.tests).
- No test hears the real speaker or watches the animations.

A saved night is a market's number and the moves made in it. So a change to how markets are dealt, or to a night's spares, would change games that are under way, and needs a new storage key in saves.stet.

## Stet's parts

The page uses the starter's look, icons, dialog, menus, tabs, toasts, tooltips, shortcuts, extra/undo and extra/sortable's dragging. The notebook uses extra/data_table's state and sorting under its own markup, since the stock table's columns were too wide for the panel, and its cards on a phone made trials hard to compare.

It leaves out extra/tree_view, because the wiring is drawn as cords that hang from the stalls and not as an outline. It leaves out extra/zoomable because the whole diagram fits a phone's width. Toasts are only for a damaged or failed save and for links, since the game's news stays on the switchboard.
