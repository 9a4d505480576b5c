# The Million Dollar Pencil

Nine shops sell the same pencil, and each reprices it by a secret formula. The bots have copied each other into the millions, and it's your job to find out how.

1. **Pin** one shop at any price, and see the market three rounds later. Try $1,000,000 and count the zeros, and then try 1¢.
2. **Draw** who watches whom, until a loop shows. Drag between shops, tick the list, or tab to a shop and type its rival's initial.
3. **Fix** one shop's formula, and watch the pencil come back to earth, or not.

Along the way you can **test a theory**: guess at the shops' formulas, see which prices in your notebook the guesses explain and where they go wrong, and rehearse a fix on them.

There are sixty cases, graded 2B, HB and 4H. Each has an address to share, such as `/?case=HB-7`, and your work is saved in the browser. A case earns a star for a fix that holds, one for an exact map, and one for staying within its allowance of pins with no failed fix. A case that you start over is marked as a replay.

    stet run --watch    # serves it at http://127.0.0.1:8080
    stet test           # needs Node 22.15 or later, and Chromium for dragging and layout
    stet prove
    stet release        # writes the site to site/dist

It's written in Stet, whose pages are experimental. It has only been tried in Chromium.

## The rules

- A price is a whole number of cents, from $0.01 to $999,999,999.99. A percentage of a price is rounded to the nearest cent, half a cent goes up, and the result stops at that limit.
- All shops update together, from the previous round's prices.
- Every experiment starts from the case's opening prices, with the pin in force from the start. Only round 3 is shown while the case is open. Repeating an experiment is free.
- A fix's trial starts from those opening prices too. The old formulas run until round 60, and the new one from round 61. It holds if no price is above $20 in rounds 71 to 100.
- A market is kept as a puzzle only if it reaches the millions, a one-shop fix has been run and holds, and each of its arrows shows at a pin of $1,000,000 or 1¢.

The brief left these open, and this is how the page settles them.

- A fix is made at the top of the climb, so it has to bring prices down and not just stop them from rising. A price that falls to a cent still counts as down.
- A new formula has to watch a rival. It's 50% to 200% of one rival, or of the cheaper or dearer of two.
- The star for thrift can take some luck. The allowance covers the 1¢ pins that a case needs, but doesn't say which they are. Trying every shop at both extremes takes 18 pins, which is too many in 54 of the sixty cases.
- A fix that holds closes the case and shows the answers. Starting over wipes that case's notes and stars.
- Giving up and starting over both ask first, and a yes acts only on the game that it was asked about. If another tab has changed the case meanwhile, nothing is given up or wiped, and the page says why. Each game of a case has a number in the save, so that holds even for a replay that has been started over and played to just where it was. A version of the page from before those numbers drops them when it saves.
- A click on "Pinned" sorts the notebook by shop from Acme to Inky, then from the cheapest pin to the dearest, with "Nobody" last. A second click reverses that, and a third restores the order of pinning.
- Saves are in the browser's local storage, so a browser that's killed may lose the last minute.
- A save is trusted, even an edited one. If it says that a case is solved, that's believed even when its fix doesn't hold. The answers are in the page's code too, so nothing stops a player who wants to cheat.
- A case that can't be read from the save starts afresh, with no notice, and the others are kept. If it was a replay it stays one, so long as that mark can be read. The next save leaves a copy of the damaged text in the browser's storage.

A tap or a click on the map acts on the arrow or shop that it's on, and on no other.

- A touch that stays on a shop's picture or price chooses the shop that's seen there, and draws nothing. So does a tap that slips off its edge by up to about 10 pixels. A drag runs between the shops that are seen at its ends.
- Elsewhere, the arrow whose line or head is nearest is rubbed out, if it's within about 8 pixels, whichever was drawn first. In a tie it may be either. The mouse highlights that arrow.
- The margin round a shop's picture and price is the shop's, except right on an arrow that crosses it.

Until a trial has played, nothing in its tab but its prices tells whether it holds.

- That tab shows the case as it was when the fix was tried, on the shelf too. It catches up with other tabs when the trial ends.
- Pins, arrows and guesses wait for the end, whether or not the fix will hold. "Pin a price" and the notebook's links still put an experiment on the map.
- A fix counts from the moment that it's tried. So a reload or another tab may show its result at once, and so does leaving the case, which ends its trial.

The address says which case is showing.

- It names the case on the screen, spelled as the page spells it, from the moment that the page opens. Correcting it adds no step to the history, and leaves the rest of the address alone, except that the part after "#" may be respelled with escapes.
- So a reload, Back or Forward shows the case that was on the screen at that step, whatever any tab has played since, and a bookmark stays on its case.
- `/` opens the case last played, or 2B-1 for a newcomer, and so does an empty name. A name that's no case does too, with a notice that the link's case doesn't exist. In a tab that opens in the background, that notice stays until it's dismissed.

A result says when it's a replay.

- Once a case that was solved or given up is started over, it's a replay for good, in every tab. The question before starting over says so. A wipe that's cancelled or refused marks nothing.
- A replay is played and scored just as a first try is. The word "replay" shows with its goals and on its tile on the shelf, and the first line of its copied result ends with " (replay)". A first try never says so.
- In a save from before replays were marked, no case is one until it's next started over.
- The mark is only in the save, so another browser doesn't have it, and it goes if the save is cleared, edited or wholly unreadable. A version of the page from before replays, in a tab that's still open or after a rollback, drops every mark when it saves.

A theory is the player's guesses at the formulas.

- Each shop can have one guess, of any of the guide's six kinds of bot. Its percentage is a whole number from 50 to 200, its steady price or threshold is any valid price, and its rivals differ from each other and from the shop. An unfinished guess changes nothing.
- Writing a guess sets the arrows from that shop to just its rivals, and rubbing it out leaves them. If they're then changed by hand, the guess stays and says that it differs from the map.
- Guesses are free. Like arrows, they're saved, shared between tabs, frozen when the case closes, and wiped by starting over. A save from before theories opens with none.
- The notebook is always there, and lists the opening prices. For each experiment, "Nobody" included, the guesses are run from those prices, with that pin, by the market's own rules.
- After the opening, a shop that isn't pinned has an unknown price if it has no guess, or if its guess needs an unknown price. "Cheaper" and "dearer" need both rivals. A tripwire needs the rival that trips it, and its usual one only while it isn't tripped.
- Each round 3 price that isn't pinned fits its prediction to the cent, is missed, or is unknown. Choosing a fit or a miss shows its working: the predicted prices that it needed, round by round.
- With all nine guesses, a fix can be rehearsed. That's its whole trial, with the guesses in place of the secret formulas. It changes nothing in the case, and its answer goes when the fix or a guess changes.
- The verdict calls each guess exact, right but for its threshold, or wrong. The rivals of "cheaper" or "dearer" may be in either order.
- A theory gives nothing away. While a case is open, all that it shows depends only on the player's entries and the prices in the notebook.

The ticket for theories left these open.

- A fix that has failed for real can still be rehearsed. A rehearsal's answer isn't saved, and changing back to its fix doesn't bring it back.
- A half-written guess is kept for each shop, until a reload, until the player leaves its case, or until that shop's guess changes. The marks and their workings are still there once a case has closed.
- "Right but for its threshold" means the same kind of tripwire, with the same percentage and the same rivals in the same places.
- A version of the page from before theories, in a tab that's still open or after a rollback, drops every guess when it saves.

A working shows where a theory goes wrong.

- Each line has its predicted price and, beside it, the price that the shop really had in that round of that experiment. A line whose prices differ is marked with a cross and the word "differs".
- For a fit as for a miss, it names the earliest round with a line that differs, and each of that round's shops that do, from Acme to Inky. If no line differs, it says "Every step agrees." It never names a shop whose guess is exact.
- While the case is open, the only real prices are the notebook's: the opening, the pin and round 3. Any other, in round 1 or 2, would give a secret percentage away, so it says "hidden" and its line isn't marked. A working with such a line names no shop and doesn't say that every step agrees, but says why it can't tell yet.
- The hidden prices show when the verdict does, so not while a winning fix's trial is still playing. Starting over hides them again.
- Looking at a working is free, and changes nothing in the case. An open one keeps up with other tabs.

## What's proved

The proofs cover the game's rules, and stop at the page. How a click or a form reaches a rule, what's drawn, and what's saved and read back are only tested. The claims are in site/src/rules/.

These hold for every market, pin and fix.

- Prices and percentages have the limits given above. Rounding is as described, never turns an undercut into a rise or a markup into a discount, and never reverses the order of two prices.
- In each round, a steady shop charges its price, and a bot charges its percentage of one rival's price in the previous round: its only rival, the cheaper of two, or the dearer. A tripwire is a bot that switches to a second rival while that one's price is past a threshold, and not when it's exactly on it.
- A formula depends only on its rivals' prices. The true map has an arrow from each shop to each of its rivals, and no others.
- An experiment is exactly three rounds from the opening, with the pinned shop at its pin in each. A pin moves only shops that are within three true arrows of it. In an experiment, ▲ and ▼ mean that a price is higher or lower than the one it's compared with. When the map follows the chart, ▲ means above $20, and that's only tested.
- A trial changes one shop's formula, from round 61, and nothing else. A fix is said to hold exactly when every price in rounds 71 to 100 is $20 or less. Its peak is the highest price in those rounds, so the two never disagree.
- The form for a fix is ready exactly when it has a percentage from 50 to 200 and one rival, or two different ones, other than the shop itself. The fix that it gives is the one that was filled in. The page also refuses a fix that has already failed, and that's only tested.
- Trying a fix solves an open case exactly when it holds, and otherwise counts as a failure. A repeated pin isn't counted again. Apart from starting over, no move changes a closed case, or takes back a pin or a failed fix.
- Starting over wipes a case and marks it as a replay, unless the case has changed since the player was asked. No other move adds that mark, and none removes it. The rules here hold for a replay just as for a first try.
- Giving up closes an open case exactly when it's as it was when the player was asked, and otherwise changes nothing. Starting over gives the game a higher number, and no other move changes that, so a yes about an earlier game neither gives up nor wipes a later one.
- A solved case earns the first star, and no other case earns any. It earns the map's star exactly when the arrows are the true ones, and the star for thrift exactly when it's within its allowance with no failed fix. An arrow is marked right if it's drawn and true, wrong if it's only drawn, and missed if it's only true.
- A true arrow *shows* when its rival is pinned, its watcher lands on its own percentage of that price, and it would have landed elsewhere without the arrow. The allowance is nine pins at $1,000,000, one at 1¢ for each rival with an arrow that those don't show, and four more. So it's enough to show every arrow. It isn't proved to be enough to work out the map, since at 1¢ a shop that follows at second hand can land on the same price as a watcher.
- No typed price can make the code that reads it panic.

These hold for every theory too.

- The form for a guess is ready exactly when it has all that its kind of bot needs, within the limits above, and it gives the guess that was filled in. Which price a typed text means is only tested.
- In an open case, writing a guess sets that shop's guess and arrows, and rubbing it out removes just the guess. Neither changes anything else, such as the pins or the failed fixes. Neither changes a closed case, and starting over leaves no guesses.
- A prediction starts from the opening prices and the pin, and each round's prices are worked out, or are unknown, as the rules above say.
- A price that isn't pinned fits if it equals the prediction in its row of the notebook, is missed if it doesn't, and is unknown if there's none. The totals count those marks. That a row has the theory's own prediction is only tested, so no proof says that a wrong guess is ever missed.
- The working of a fit or a miss has just the prices that were needed in each round, and none of them is unknown.
- A working's real prices are the ones that the market had in that round of that experiment. A closed case shows them all. An open one shows just the opening, the pin and round 3, which are already in the notebook.
- A line differs exactly when its real price is shown and isn't the predicted one. A working finds no fault exactly when every real price is shown and agrees.
- Any other working goes by the first round with a price that's hidden or differs. If any price there is hidden, it names nobody. If none is, it names just the shops that differ there, from Acme to Inky.
- A shop that a working names has a guess that isn't exact, and isn't pinned, whatever the other guesses are.
- If every guess that's written is exact, no price is missed at any pin. With all nine exact, every price that isn't pinned fits, and a rehearsal of any fix has the real trial's peak and result.
- There's a rehearsal exactly when all nine shops have guesses, and it's the trial of the market that has those for its formulas.
- A guess is called exact, right but for its threshold, or wrong just as described, and an exact one always charges what the secret formula does.

Four things are checked each time that a case is dealt. It's proved that each check means what's said here, and that no puzzle can be made without passing all four.

- It has a fix that holds, in which one shop matches one rival.
- It opens at $20 or less, and its highest price in round 60 is at least $1,000,000 and under $100,000,000.
- Each arrow shows at a pin of $1,000,000 or 1¢.
- No bot could drop one of its true rivals and give the same prices at every such pin. That tries one bot at a time, with its own percentage and one threshold for each kind of tripwire, so another map might still fit.

A few things are proved of the page itself, in site/src/app.stet and workshop.stet. They rely on Stet's experimental model of a page.

- A case is given up or started over only after a yes in a dialog. That the page passes on the game as it was when it asked is only tested.
- All saving goes through one function, and rehearsing never calls it.
- The function that swaps a shop's formula is called only to deal a case, run a trial or work out the allowance.

The page could still build a changed market by hand, or put an empty or wrongly marked case in the save, and only tests would catch that.

## What's only tested

- For all sixty cases: dealing ends, and gives the opening prices, formulas, fix and allowance that are recorded in rules/first_dealt.txt. Each has an arrow that makes no difference at pins of $1, $2.50, $5 and $20, and none calms down if left alone. The shops where matching a rival works are those on every runaway loop. Counting zeros never suggests a false arrow, a pin of 1¢ shows the arrows that it misses, and each true arrow's watcher moves at one of the extreme pins.
- Finding and counting loops, sorting the notebook, which price a typed text means, and how prices and formulas are written.
- That the page starts every experiment and trial from the case's own market, whatever was pinned or tried before, and shows no answers while a case is open. Six made-up games of twenty moves compare its prices, arrows, notebook, peaks, stars and replay mark with a plain model after each move.
- That a theory gives nothing away. The rules for predictions, workings and rehearsals take no market, but what the page passes them is only tested, and so is when it treats a case as closed. Three made-up theories have their marks and totals compared with a plain model after each guess, and then a rehearsal and two rows' workings. That model reads its prices off the screen, and has no secret formulas.
- What a working draws, and that looking at one changes nothing. Those same workings are compared with a plain market once the case is given up, and others with known figures: in two tabs, during a trial, in a replay, with all fifteen lines, and with the longest prices on screens 320 and 390 pixels wide.
- That arrowheads don't overlap, in both layouts. That's tried on all sixty answers, on random maps and with all 72 arrows drawn. At a crowded shop a head may stop a little short, and a tail may still touch one.
- What a tap or a click on the map acts on. Taps and clicks on made-up maps are compared with a plain model of the arrows, in both layouts. Touches are tried at the corners of every shop's picture and price, on screens 320, 390 and 1,280 pixels wide. Touch is only emulated.
- That a question that's left open acts only on its own game. Both questions are tried against nine things that another tab may do, whether or not this one has heard.
- That a trial gives nothing away. Two browsers, with a fix that holds and one that fails, make the same moves in random order, and all that they show but the trials' prices is compared after each.
- The address and its notice. Ten kinds of link are tried, and two tabs that play, reload and move through their histories at random are compared with a plain model after each step.
- That a replay says so with its goals, on the shelf and in its copied result, and that a first try doesn't. That's tried with reloads, two tabs, a refused wipe, a save from before replays, and damaged or full storage.
- All else that the page draws and saves, and that starting over wipes just one case. Page tests play whole games, and compare the prices, arrows, chart and notebook with known figures. They also try every case as the page deals it, half-filled forms, abandoned drags, every arrow by keyboard, two tabs, each move from a tab that's behind, reloads, damaged or full storage, a phone and random steps.

## The code

| In site/src/ | What it has |
|-|-|
| rules/money, shop, formula, market, repair | Prices, bots, rounds, experiments and trials |
| rules/movement, draft | How a price is marked, and which fixes the form allows |
| rules/dealer, puzzle, evidence, loops, cases | Proposing markets, and deciding which to keep |
| rules/casefile, score | What a player has done, and what it earns |
| rules/theory, guess_draft, accuracy | Guesses, their form, and how the verdict judges them |
| rules/prediction, working, rehearsal, exact_theory | What a theory predicts, and the proofs that an exact one is right |
| rules/observation, fault | Which real prices a working may show, and where it first goes wrong |
| investigation, archive | The state of the case on the screen, and what's saved |
| ring, aim, chart | The geometry of the map, what a pointer is on, and the chart |
| The rest | The views, each with its own styles, starting from app and workbench |

Saves and links name a case only by its number, so a change to the dealer changes what they mean. A test in rules/dealer.tests fails if any case differs from its line in rules/first_dealt.txt. If it does, mend the code and leave the record alone.

The page uses Stet's look, icons, tabs, dialogs, toasts and data table. It leaves out extra/zoomable, since the map always fits the window and a drag there draws an arrow, and extra/undo, since an arrow is rubbed out the way it was drawn and pins and fixes are meant to count. The notice that a result was copied isn't a toast, since that covered "Next case".
