# Reviews

## 2027-01-09, at ac77aa4

I drove the built page in Chromium, and compared it with a separate model in all sixty cases. That covered 3,484 workings of made-up theories, open and closed, at pins from 1¢ to $999,999,999.99, and a rehearsal and a trial in each case. Every price, mark, blamed shop and peak agreed. I also tried two tabs, guesses that change under an open working, questions left open, Back and Forward, odd links and typed prices, a notebook of several pages, 72 arrows, blocked and damaged storage, a rollback, a killed browser, and widths from 280 to 1,280 pixels. I tried no other browser, real phone or screen reader.

### Bugs, worst first

Each is in 2B-1, with nothing saved.

1. **A tap on one arrow rubs out another.**
   - Input: on a screen 390 pixels wide, draw Etch → Doodle and then Etch → Blotto. Tap the line of Etch → Doodle, a quarter, a half or three quarters of the way along.
   - Right answer: Etch → Doodle goes. The map says "Click an arrow to rub it out."
   - Seen: Etch → Blotto goes and Etch → Doodle stays, at all three points. That's saved, and the map's star depends on it.
   - It happens with a mouse too. At 1,280 pixels, draw Acme → Gumbo and then Cedar → Hexa, and click the middle of the first, 8 pixels from the second. The second goes.
   - It isn't rare. I drew the sixty true maps, and looked at the middle of each arrow. On a phone, 49 of the 700, in 33 cases, belong to another arrow whose line is more than 4 pixels away. At 1,280 pixels it's 31, in 22 cases.
2. **Sorting the notebook puts a shop's pins out of order.**
   - Input: pin Acme at $1,000,000, 1¢, $100 and $2.50, and click the heading "Pinned".
   - Right answer: 1¢, $2.50, $100, $1,000,000, since the heading says that the column ascends.
   - Seen: $1,000,000, $2.50, $100, 1¢. The dearest is first and the cheapest last, with the others rising between them.
3. **A look at another case loses a half-written guess.**
   - Input: in "Test a theory", enter 137% of Gumbo for Acme, and don't write it. Open 2B-2 from the shelf, and press Back.
   - Right answer: the form still has 137% of Gumbo. README.md says that it's kept "until a reload or until that shop's guess changes", and neither happened.
   - Seen: the form has 100% and no rival.

### For the owner to decide

I saw each of these happen. All but the first are gaps that README.md already named.

- **An old question gives up a newer game.** Leave "Show the secret formulas?" open in one tab. In another, solve the case, start it over and pin a price. "Show me" in the first tab then closes the new game with no stars. The question before starting over refuses in the same situation.
- **A working often can't say where it goes wrong while the case is open,** which is when the ticket wanted it. That's the question at the top of README.md, and it's still unanswered.
- **A damaged save loses work with no notice.** With its last five characters cut off, a save of sixty solved cases opens as a newcomer's. A case that was given up, and has one unreadable pin, reopens as a first try and not as a replay.
- **A rollback drops every guess and replay mark.** One pin in HB-1, on the page as it was at 2253796, removed 2B-1's nine guesses and its mark.
- **A killed browser loses the latest moves.** It lost a pin that was four seconds old.
- **The star for thrift can take luck.** In 50 cases, a 1¢ pin that the case needs also sends a shop to 1¢ that doesn't watch the pinned one. In 2B-2, Cedar's sends both Inky, which watches it, and Blotto, which doesn't. So the player has to find the right low pins, and then tell those shops apart, within the allowance.

README.md also says that the map isn't proved to be unique. I changed one bot at a time, trying every percentage of one or two rivals, and tripwires with the bot's own percentage at 23 thresholds. None could drop a true rival and still fit the 18 extreme pins and the row with nobody pinned.
