# The Million Dollar Pencil

This is a detective game for anyone who's amused by runaway algorithms. Nine shops sell the same pencil, and each has a bot that reprices it by a secret formula. The bots have copied each other into the millions. You find out who watches whom, and then change one formula to bring the pencil back to earth.

## Starting it

You need Stet, and Node 22.15 or later. Run the first of these in this folder, and open http://127.0.0.1:8080.

    stet run --watch    # serves the page
    stet test           # needs Chromium too, for dragging and layout
    stet prove
    stet release        # writes the site to site/dist

## How to play

1. **Pin** one shop at any price, and see the market three rounds later. Try $1,000,000 and count the zeros, and then try 1¢.
2. **Draw** an arrow from each shop to each rival that it watches, until a loop shows. Drag between shops, tick the list, or tab to a shop and type its rival's initial. Doing that again rubs the arrow out.
3. **Fix** one shop's formula, and watch its trial to see whether prices come down.

Your notebook lists every pin. Along the way you can **test a theory**: guess at the formulas, see which of the notebook's prices your guesses explain, and rehearse a fix on them.

There are sixty cases, graded 2B, HB and 4H from soft to hard. Each has an address to share, such as `/?case=HB-7`, and your work is saved in the browser. A case earns one star for a fix that holds, one for an exact map, and one for thrift, which is staying within its allowance of pins with no failed fix.

### A short game

**This gives away case 2B-1,** so skip it if you'd like to solve that one yourself.

1. Open `/?case=2B-1` and press "Pin it", which pins Acme at $1,000,000. Six shops move. Folio has the roundest price, $1,590,000.00, so it charges 159% of Acme. Tick Folio.
2. Pin Folio at $1,000,000. Blotto goes to $1,330,000.00, Gumbo to $990,000.00 and Inky to $870,000.00. Tick all three.
3. Pin Gumbo at $1,000,000. Acme goes to $1,330,000.00, so tick it. The page says "Your map has 1 loop: Acme → Gumbo → Folio → Acme".
4. Doodle has stayed at $2.09 throughout, so it's safe to copy. In "Fix a formula", have Acme charge 100% of one rival, Doodle, and press "Try this fix".
5. The chart comes down, and the page says "Back to earth!" The highest price in the scored rounds is $5.35. You earn two stars, since your map has only five of the ten arrows.

## The rules

### Prices and pins

- A price is a whole number of cents, from $0.01 to $999,999,999.99. A percentage of a price is rounded to the nearest cent, half a cent goes up, and the result stops at that limit.
- All shops update together, from the previous round's prices.
- Every experiment starts from the case's opening prices, with its pin in force from the start. Only round 3 is shown while the case is open. Repeating an experiment is free.
- The notebook is always there, with the opening prices and a row where nobody is pinned. A click on "Pinned" sorts it from Acme to Inky, then from the cheapest pin to the dearest, with "Nobody" last. A second click reverses that, and a third restores the order of pinning.

### The map

- A touch that stays on a shop's picture or price chooses that shop, and draws nothing. So does a tap that slips off its edge by up to about 10 pixels. A drag runs between the shops that are seen at its ends.
- Elsewhere, a tap or a click rubs out the arrow whose line or head is nearest, if that's within about 8 pixels. In a tie it may be either. The mouse highlights that arrow.
- The margin round a shop's picture and price is the shop's, except right on an arrow that crosses it.

### Fixes and trials

- A new formula is 50% to 200% of one rival, or of the cheaper or dearer of two. A fix that has failed can't be tried again.
- A trial starts from the opening prices. The old formulas run until round 60, and the new one from round 61. The fix holds if no price is above $20 in rounds 71 to 100, so prices have to come down and not just stop rising. A fall to one cent counts.
- A fix that holds closes the case and shows the answers. So does giving up, which earns no stars. A closed case can only be started over.
- Until a trial has played, only its prices tell whether it holds. Its tab shows the case as it was when the fix was tried, on the shelf too, and catches up with other tabs at the end. Pins, arrows and guesses wait until then, but "Pin a price" and the notebook's links still put an experiment on the map.
- A fix counts from the moment that it's tried. So a reload or another tab may show its result at once, and so does leaving the case, which ends the trial.

### Giving up and starting over

- Both ask first, and a yes acts only on the game that it was asked about. If another tab has changed the case meanwhile, nothing happens and the page says why, even if a new game has been played to just the same point. Starting over in two tabs at once makes one replay, and neither complains.
- Starting over wipes a closed case's pins, arrows, guesses, fixes and stars. It makes the case a replay for good, in every tab, and the question warns of that. A wipe that's cancelled or refused changes nothing.
- A replay is played and scored just as a first try is. Only a replay has the word "replay" with its goals and on its tile on the shelf, and " (replay)" at the end of the first line of its copied result.

### Theories

- Each shop can have one guess, of any of the six kinds of bot in the page's "How to play". Its percentage is a whole number from 50 to 200, its steady price or threshold is any valid price, and its rivals differ from each other and from the shop.
- Guesses are free. Writing one sets the arrows from its shop to just its rivals, and rubbing it out leaves them. If they're changed by hand, the guess stays and says that it differs from the map.
- A half-written guess changes nothing. It's kept until a reload, until you leave the case, or until that shop's guess changes.
- For each row of the notebook, the guesses are run from the opening prices, with that pin, by the market's own rules. Each price in round 3 that isn't pinned then fits to the cent, is missed, or is unknown.
- After the opening, a price that isn't pinned is unknown if its shop has no guess, or if the guess needs an unknown price. "Cheaper" and "dearer" need both rivals. A tripwire, which is a bot that switches rivals at a threshold, needs the rival that trips it, and its usual one only while it isn't tripped.
- With all nine guesses, you can rehearse any fix, even one that has failed. That's its whole trial, with the guesses in place of the secret formulas, and it changes nothing in the case. Its answer isn't saved, and goes for good when the fix or a guess changes.
- The verdict calls each guess exact, right but for its threshold, or wrong. The rivals of "cheaper" or "dearer" may be in either order. "Right but for its threshold" means the same kind of tripwire, with the same percentage and the same rivals in the same places.
- A theory gives nothing away. While a case is open, all that it shows depends only on your entries and the notebook's prices.

### Workings

- Choosing a fit or a miss shows its working, which has the predicted prices that it needed, round by round. That's free, keeps up with other tabs, and can still be done once the case has closed.
- Each line has the shop's real price beside the predicted one, and a cross and the word "differs" if they aren't the same. The working names the earliest round with such a line, and each shop that differs there, from Acme to Inky. Otherwise it says "Every step agrees." It never names a shop whose guess is exact.
- Real prices that aren't in the notebook would give a secret away, so they say "hidden" whenever the verdict isn't showing, and their lines aren't marked. A working with such a line says only why it can't tell yet where it goes wrong.

### Links

- The address names the case on the screen from the start, spelled as the page spells it. So a reload, Back, Forward or a bookmark shows the same case again, whatever any tab has played since.
- Correcting the address adds no step to the history and leaves the rest of it alone, though the part after "#" may be respelled with escapes.
- `/` opens the case last played, or 2B-1 for a newcomer, and so does an empty name. A name that's no case does too, with a notice. In a tab that opens in the background, the notice stays until it's dismissed.

### Saves

- Pins, arrows, guesses, fixes and replays are saved in the browser's local storage, which its tabs share. Another browser doesn't have them, and one that's killed may lose the last minute.
- A save is trusted, even an edited one that calls a case solved by a fix that doesn't hold. The answers are in the page's code too, so nothing stops a player who wants to cheat.
- A case that can't be read starts afresh with no notice, and the others are kept. A replay stays one if that much can be read, but not if the save is cleared or wholly unreadable. The next save leaves a copy of the damaged text in the browser's storage.
- An old save opens with all its work, and with no guesses or replays if it was written before those.
- An older version of the page, in a tab that's still open or after a rollback, drops what it doesn't know of when it saves. That may be every guess, every replay's mark, and the numbers that tell one game of a case from the next.

## Known limits

- The star for thrift can take some luck. The allowance covers the 1¢ pins that a case needs, but doesn't say which they are. Trying every shop at both extremes takes 18 pins, which is too many in 54 cases.
- The tip about zeros can point at the wrong shop, since sometimes none of the shops that move watches the pinned one. Check that the roundest price is a whole percentage of the pin.
- "Two loops are driving the price" says too much in 11 of the twenty 4H cases. There one loop is never wholly in use during the climb, though a fix does have to stop it.
- After a failed fix, the keyboard loses its place, and you have to tab back to the form.
- The notebook's "Rows per page" removes itself if you choose a size that fits every row.
- Stet's pages are experimental. This one has only been tried in Chromium, with emulated touch.

## What's proved

The proofs cover the game's rules, and their claims are in site/src/rules/. How a click or a form reaches a rule, what's drawn, and what's saved and read back are only tested.

### Of prices and pins

- Prices and percentages have the limits and the rounding given above. Rounding never turns an undercut into a rise or a markup into a discount, or reverses the order of two prices.
- In each round, a steady shop charges its price, and a bot charges its percentage of the previous price of its only rival, the cheaper of two, or the dearer. A tripwire switches only past its threshold, and not on it.
- A formula depends only on its rivals' prices, and the true map has an arrow to each rival and no others.
- An experiment is exactly three rounds from the opening, with the pin in force in each. A pin moves only shops within three true arrows of it. In an experiment, ▲ and ▼ mean higher and lower than the price that's compared.
- No typed price can make the code that reads it panic.

### Of fixes, moves and stars

- A trial changes just one shop's formula, from round 61. A fix is said to hold exactly when the rule says so, and its peak is the highest price in the scored rounds.
- The forms for a fix and a guess are ready exactly when they have all that they need, within the limits above, and they give what was filled in. Refusing a fix that has already failed is only tested.
- Trying a fix solves an open case exactly when it holds, and otherwise counts as a failure. A repeated pin isn't counted again. Apart from starting over, no move changes a closed case, takes back a pin or a failed fix, or changes whether a case is a replay.
- Giving up and starting over act exactly when the case is as it was when you were asked, and giving up needs it to be open too. A yes about an earlier game never changes a later one. Starting over leaves an empty replay, and is reported as refused exactly when the case isn't one afterward.
- Only a solved case earns stars, and it earns each exactly as described. An arrow is judged right if it's drawn and true, wrong if it's only drawn, and missed if it's only true.
- A true arrow *shows* when its rival is pinned, and its watcher lands on its own percentage of that price and would have landed elsewhere without the arrow. The allowance is nine pins at $1,000,000, one at 1¢ for each rival with an arrow that those don't show, and four more. So it's enough to show every arrow. It isn't proved to be enough to work out the map, since at 1¢ a shop that follows at second hand can look like a watcher.

### Of theories and workings

- In an open case, writing a guess changes just that shop's guess and arrows, and rubbing it out removes just the guess.
- Predictions follow the rules above. A price fits, is missed or is unknown according to the prediction in its row, and the totals count those marks. That a row has the theory's own prediction is only tested, so no proof says that a wrong guess is ever missed.
- The working of a fit or a miss has just the prices that were needed, and none is unknown. Its real prices are the market's, and an open case shows only the opening, the pin and round 3.
- A working marks just the lines that differ, and finds no fault exactly when every real price is shown and agrees. Otherwise it goes by the first round with a price that's hidden or differs, and names nobody if one there is hidden, or else just the shops that differ. A shop that it names isn't pinned, and has a guess that isn't exact.
- If every written guess is exact, no price is missed. With all nine exact, every price that isn't pinned fits, and a rehearsal has the real trial's peak and result.
- There's a rehearsal exactly when all nine shops have guesses, and it's the trial of the market that has those for its formulas.
- A guess is judged just as described, and an exact one always charges what the secret formula does.

### Of the cases

Four things are checked each time that a case is dealt. It's proved that each check means what's said here, and that no puzzle can be made without passing all four.

- It has a fix that holds, in which one shop matches one rival.
- It opens at $20 or less, and its highest price in round 60 is at least $1,000,000 and under $100,000,000.
- Each arrow shows at a pin of $1,000,000 or 1¢.
- No bot could drop a true rival and give the same prices at every such pin. That tries one bot at a time, with its own percentage and one threshold for each kind of tripwire, so another map might still fit.

### Of the page

These claims are in site/src/app.stet and workshop.stet, and rely on Stet's experimental model of a page. Only tests would catch a page that built a changed market by hand, or saved an empty or wrongly marked case.

- A case is given up or started over only after a yes in a dialog.
- All saving goes through one function, and rehearsing never calls it.
- The function that swaps a shop's formula is called only to deal a case, run a trial or work out the allowance.

## What's only tested

- **The sixty cases** are all dealt as rules/first_dealt.txt records. Each has an arrow that makes no difference at four everyday pins, and none calms down if left alone. Matching a rival works at just the shops that are on every runaway loop. Counting zeros never suggests a false arrow, and a pin of 1¢ shows those that it misses.
- **Some smaller rules** have tests and no proofs. They are finding loops, sorting the notebook, which price a typed text means, how prices and formulas are written, and ▲ meaning above $20 while the map follows the chart.
- **Whole games** are compared with plain models, move by move. Six made-up games check that the page uses the case's own market, and shows no answers while it's open. Three made-up theories check that a theory gives nothing away, since their model has only the prices on the screen until the case closes.
- **A trial's secret** is tested in two browsers, which have to look the same as they make the same moves during a fix that holds and one that fails.
- **A question that's left open** has to be put to the game that it was about. That's tried against nine things that another tab may do, whether or not this one has heard.
- **The map** is tried in both layouts. Taps and clicks are compared with a plain model of the arrows, and touches are tried at every shop's corners. Arrowheads don't overlap in the sixty answers, on random maps or with all 72 arrows, though a head may stop short and a tail may touch one.
- **The address** is tried with ten kinds of link, and with two tabs that move through their histories at random.
- **All else that the page draws and saves** is compared with known figures. That includes the short game above, workings, replays, the keyboard, phones, tabs that are behind, old saves, and damaged or full storage.

## The code

| In site/src/ | What it has |
|-|-|
| rules/money, shop, formula, market, movement, repair | Prices, bots, experiments and trials |
| rules/dealer, puzzle, evidence, loops, cases | Proposing markets, and deciding which to keep |
| rules/casefile, score | What a player has done, and what it earns |
| rules/form, draft, guess_draft | What the forms allow |
| rules/theory, prediction, rehearsal, accuracy, exact_theory | Guesses, what they predict, and how they're judged |
| rules/working, observation, fault | A working, the real prices that it may show, and where it goes wrong |
| investigation, archive | The state of the case on the screen, and what's saved |
| geometry/, chart | Where shops and arrows go on the map, and prices on the chart |
| aim, gestures | What a pointer is on, and what a tap, a drag or a key does |
| The other .stet files | The views, with their styles, starting from app and workbench |
| steps/ | The steps that page tests share |
| asking.tests, suspense.tests, replay.tests, address.tests | Tests of subjects that cross the views: the two questions, a trial that's playing, replays and links |
| plain_market.tests, plain_theory.tests | The plain models, which share no arithmetic with the game |

Saves and links name a case only by its number, so a change to the dealer changes what they mean. If rules/dealer.tests finds that a case differs from its line in rules/first_dealt.txt, mend the code and leave the record alone.

The page uses Stet's look, icons, tabs, dialogs, toasts and data table. It leaves out extra/zoomable, since the map always fits the window and a drag there draws an arrow, and extra/undo, since an arrow is rubbed out the way it was drawn and pins and fixes are meant to count. The notice that a result was copied isn't a toast, since that covered "Next case".
