# The Million Dollar Pencil

Nine shops sell the same pencil, and each reprices it by a secret formula. The bots have copied each other into the millions, and it's your job to find out how.

1. **Pin** one shop at any price, and see the market three rounds later. Try $1,000,000 and count the zeros, and then try 1¢.
2. **Draw** who watches whom, by dragging between shops or ticking the list, until a loop shows.
3. **Fix** one shop's formula, and watch the pencil come back to earth, or not.

There are sixty cases, graded 2B, HB and 4H. Each has an address to share, such as `/?case=HB-7`, and your work is saved in the browser. A case earns a star for a fix that holds, one for an exact map, and one for staying within its allowance of pins with no failed fix.

    stet run --watch    # serves it at http://127.0.0.1:8080
    stet test           # needs Node 22.15 or later, and Chromium for dragging and layout
    stet prove
    stet release        # writes the site to site/dist

It's written in Stet, whose pages are experimental. It has only been tried in Chromium.

## The rules

- A price is a whole number of cents, from $0.01 to $999,999,999.99. A percentage of a price is rounded to the nearest cent, half a cent goes up, and the result stops at that limit.
- All shops update together, from the previous round's prices.
- Every experiment starts from the case's opening prices, with the pin in force from the start. Only round 3 is shown. Repeating an experiment is free.
- A fix's trial starts from those opening prices too. The old formulas run until round 60, and the new one from round 61. It holds if no price is above $20 in rounds 71 to 100.
- A market is kept as a puzzle only if it reaches the millions, a one-shop fix has been run and holds, and each of its arrows shows at a pin of $1,000,000 or 1¢.

The brief left these open, and this is how the page settles them.

- A fix is made at the top of the climb, so it has to bring prices down and not just stop them from rising. A price that falls to a cent still counts as down.
- A new formula has to watch a rival. It's 50% to 200% of one rival, or of the cheaper or dearer of two.
- A fix that holds closes the case and shows the answers. Starting over wipes that case's notes and stars.

## What's proved

These hold for every market, pin and fix. The claims are in site/src/rules/.

- Rounding is as described above, and never turns an undercut into a rise or a markup into a discount.
- In each round, each shop charges what its formula gives for the previous round. No price but its rivals' makes any difference to a formula, and the true map has an arrow for just those rivals.
- An experiment is exactly three such rounds from the opening, and the pinned shop stays at its pin. Pinning a shop that nobody watches moves nobody else.
- A trial changes one shop's formula, from round 61, and nothing else. A fix is said to hold exactly when every price in every scored round is $20 or less.
- Trying a fix solves an open case exactly when it holds. Pinning, drawing, fixing and giving up change nothing in a closed case.
- Only a solved case earns stars, and the map's star is earned exactly when the arrows are the true ones.

Three things are checked each time that a case is dealt: that its fix holds, that it opens at $20 or less and reaches a million, and that each arrow shows at an extreme pin. What's proved is that no puzzle can be made without passing those checks.

## What's only tested

- For all sixty cases: dealing ends, and always gives the same market. Each has a link that needs an extreme price, and none calms down if left alone. The shops where matching a rival works are those on every runaway loop. Counting zeros never suggests a false arrow.
- Also for all sixty: no bot could drop one of its true rivals and give the same prices at every extreme pin. That tries one bot at a time, with its own percentage and one threshold for each tripwire, so it doesn't show that the whole map is unique.
- The tripwires' thresholds, the test of whether an arrow shows, finding loops, the allowance of pins, and reading a typed price.
- All that the page draws and saves. Page tests play whole games, and compare the prices, arrows, chart and notebook with figures worked out by hand. They also try half-filled forms, abandoned drags, two tabs, reloads, damaged or full storage, a phone and random steps.

Nothing stops a player from reading the answers out of the page's code, or from editing their save.

## The code

| In site/src/ | What it has |
|-|-|
| rules/money, shop, formula, market, repair | Prices, bots, rounds, experiments and trials |
| rules/dealer, puzzle, evidence, loops, cases | Proposing markets, and deciding which to keep |
| rules/casefile, score | What a player has done, and what it earns |
| investigation, archive | The state of the case on the screen, and what's saved |
| ring, chart | The geometry of the map and the chart |
| The rest | The views, each with its own styles, starting from app and workbench |

Saves and links name a case only by its number, so a change to the dealer changes what they mean. A test in rules/dealer.tests fails if that happens.

The page uses Stet's look, icons, tabs, dialogs, toasts and data table. It leaves out extra/zoomable, since the map always fits the window and a drag there draws an arrow, and extra/undo, since an arrow is rubbed out the way it was drawn and pins and fixes are meant to count.
