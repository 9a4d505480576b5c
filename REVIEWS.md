# Reviews

## 2027-01-09, at ac77aa4

I drove the built page in Chromium, and compared it with a separate model in all sixty cases. That covered 3,484 workings of made-up theories, open and closed, at pins from 1¢ to $999,999,999.99, and a rehearsal and a trial in each case. Every price, mark, blamed shop and peak agreed. I also tried two tabs, guesses that change under an open working, questions left open, Back and Forward, odd links and typed prices, a notebook of several pages, 72 arrows, blocked and damaged storage, a rollback, a killed browser, and widths from 280 to 1,280 pixels. I tried no other browser, real phone or screen reader.

### Bugs, worst first

Each is in 2B-1, with nothing saved.

1. **A tap on one arrow rubs out another.**
   - Input: on a screen 390 pixels wide, draw Etch → Doodle and then Etch → Blotto. Tap the line of Etch → Doodle, a quarter, a half or three quarters of the way along.
   - Right answer: Etch → Doodle goes. The map says "Click an arrow to rub it out."
   - Seen: Etch → Blotto goes and Etch → Doodle stays, at all three points. That's saved, and the map's star depends on it.
   - It happens with a mouse too. At 1,280 pixels, draw Acme → Gumbo and then Cedar → Hexa, and click the middle of the first, 8 pixels from the second. The second goes.
   - It isn't rare. I drew the sixty true maps, and looked at the middle of each arrow. On a phone, 49 of the 700, in 33 cases, belong to another arrow whose line is more than 4 pixels away. At 1,280 pixels it's 31, in 22 cases.
2. **Sorting the notebook puts a shop's pins out of order.**
   - Input: pin Acme at $1,000,000, 1¢, $100 and $2.50, and click the heading "Pinned".
   - Right answer: 1¢, $2.50, $100, $1,000,000, since the heading says that the column ascends.
   - Seen: $1,000,000, $2.50, $100, 1¢. The dearest is first and the cheapest last, with the others rising between them.
3. **A look at another case loses a half-written guess.**
   - Input: in "Test a theory", enter 137% of Gumbo for Acme, and don't write it. Open 2B-2 from the shelf, and press Back.
   - Right answer: the form still has 137% of Gumbo. README.md says that it's kept "until a reload or until that shop's guess changes", and neither happened.
   - Seen: the form has 100% and no rival.

### For the owner to decide

I saw each of these happen. All but the first are gaps that README.md already named.

- **An old question gives up a newer game.** Leave "Show the secret formulas?" open in one tab. In another, solve the case, start it over and pin a price. "Show me" in the first tab then closes the new game with no stars. The question before starting over refuses in the same situation.
- **A working often can't say where it goes wrong while the case is open,** which is when the ticket wanted it. That's the question at the top of README.md, and it's still unanswered.
- **A damaged save loses work with no notice.** With its last five characters cut off, a save of sixty solved cases opens as a newcomer's. A case that was given up, and has one unreadable pin, reopens as a first try and not as a replay.
- **A rollback drops every guess and replay mark.** One pin in HB-1, on the page as it was at 2253796, removed 2B-1's nine guesses and its mark.
- **A killed browser loses the latest moves.** It lost a pin that was four seconds old.
- **The star for thrift can take luck.** In 50 cases, a 1¢ pin that the case needs also sends a shop to 1¢ that doesn't watch the pinned one. In 2B-2, Cedar's sends both Inky, which watches it, and Blotto, which doesn't. So the player has to find the right low pins, and then tell those shops apart, within the allowance.

README.md also says that the map isn't proved to be unique. I changed one bot at a time, trying every percentage of one or two rivals, and tripwires with the bot's own percentage at 23 thresholds. None could drop a true rival and still fit the 18 extreme pins and the row with nobody pinned.

## 2027-01-09, a second look, at 48494bb

The code is as the review above found it, so its three bugs are still open. I drove the built page in Chromium, and looked at other things.

- With a separate model, I checked the loops in all sixty verdicts, the tip about zeros at five high pins of every shop, and the loops counted and colored on sixty random maps.
- I tried double clicks, taps that slip, the keyboard alone, the copied result, and about 1,500 random moves in two tabs with the animations on.
- I tried forced colors, large type, a phone on its side, full storage, a page restored by Back after another tab had played, 300 pins, and a shelf of sixty solved cases.

I saw no wrong price or star, no lost save and no panic. Touch was emulated, and I tried no other browser or screen reader.

### Bugs, worst first

Both are small.

1. **On a phone, a tap at the edge of Acme's price draws an arrow, or chooses another shop.**
   - Input: in 2B-1, with nothing saved and a screen 390 pixels wide, pin Acme at $1,000,000, and choose Cedar. Touch Acme's yellow price on the map, halfway up and just inside its left end, at x = 150. Let the finger slip one pixel to the right, and lift it.
   - Right answer: Acme is chosen and the map is unchanged, as for a tap on the middle of that price. The finger never left Acme, and it takes a drag to a rival to draw an arrow.
   - Seen: Cedar stays chosen, and the false arrow Acme → Inky is drawn and saved. At x = 152 it's Inky → Acme. The map's star depends on those.
   - With no slip, a tap at x = 152 chooses Inky, and one at x = 238 or 240, on the price's right end, chooses Blotto.
   - It takes a tap within about four pixels of an end. At 1,280 pixels I found no such spot.
2. **Opening a link changes its fragment.**
   - Input: open `/?case=HB-7#notes/2`, or `/?case=HB-7#_=_`.
   - Right answer: the address stays as it is. The case is spelled correctly, and README.md says that even a correction "leaves the rest of the address alone".
   - Seen: the fragments become `#notes%2F2` and `#_%3D_`. The right case opens, and the page itself makes no use of them.

### For the owner to decide

- **The tip about zeros can point at the wrong shop.** In HB-4, pin Etch at $1,000,000. The page says "1 shop moved. Who watches Etch directly?", and that a direct watcher "lands on the roundest number". The one that moved is Acme, at $2.32, which doesn't watch Etch. Folio does, and has no mark. A player has to notice that $2.32 is no whole percentage of the pin. Only shops that aren't watchers move for Etch in 2B-4 and HB-20 too, and for Blotto in HB-9.
- **The notebook gives a trial's result away.** In 2B-1, pin a price and try Acme at 100% of Doodle. In round 61, under "Will it hold?", the notebook's links have already turned to plain text. For a fix that will fail, such as Doodle at 100% of Acme, they stay links. The guesses and the hidden prices take care not to tell.
- **"Two loops are driving the price" says too much in 11 of the twenty 4H cases.** One loop never has all three of its arrows in use in any round of the climb, though the fix does have to stop it. In 4H-1, the verdict says that Acme → Gumbo → Folio → Acme "multiplies a price by 1.78 every 3 rounds". Acme's price grows by the other loop's 1.99.
- **A failed fix loses a keyboard player's place.** After Enter on "Try this fix", nothing has the focus. The next Tab goes to the map, and it takes twelve to get back to the form.
- **"Rows per page" can remove itself.** With 30 pins, choose 50. The control goes, so that choice can't be taken back there.
