// How to play, and the kinds of bot that a player may meet.
import ./rules/guess_draft { Bot }
import ./rules/money { briefly, dollars, highest_price }
import ./rules/repair { ceiling, first_scored_round, last_round, today }
import ./titled_dialog { TitledDialog }

pub view Guide(on.close) {
  <TitledDialog class="guide" title="How to play" on.close={on.close()}>
    <p>
      "In 2011, two booksellers' bots copied each other until a book about flies cost "
      "$23,698,655.93. Now it's happening to a pencil."
    </p>
    <h3>"Pin, draw, fix"</h3>
    <p>
      "Pin one shop at any price, and see the market three rounds later. Every experiment starts "
      "from the same opening prices. Draw an arrow from each shop to each rival that it watches, by "
      "dragging on the map, ticking the list, or tabbing to the shop and typing the rival's initial. "
      "Doing that again rubs it out. Then give one shop a new formula at round {today}. "
      "You win if no price is above {briefly(ceiling)} from round {first_scored_round} to round {last_round}."
    </p>
    <h3>"Count the zeros"</h3>
    <p>"A price travels one arrow each round, and loses two zeros at each one."</p>
    <ol class="relay">
      <li><span class="price">"$1,000,000"</span>"Your pin"</li>
      <li><span class="price">"$1,270,000"</span>"Watches it directly"</li>
      <li><span class="price">"$1,231,900"</span>"Second hand"</li>
      <li><span class="price">"$1,613,789"</span>"Third hand"</li>
    </ol>
    <p>"If you're still short of arrows, try the other extreme. Some only show at a few cents."</p>
    <h3>"The bots"</h3>
    <dl>
      for bot in Bot.all {
        <div><dt>{bot.nickname}</dt><dd>{bot.habit}</dd></div>
      }
    </dl>
    <h3>"Test a theory"</h3>
    <p>
      "Guess any shop's formula, for free. That sets the shop's arrows, and your guesses are run from "
      "the opening prices for each experiment in your notebook. A price that they predict to the cent "
      "gets a tick, and one that they miss gets a cross. It's unknown, and has no mark, if its shop has "
      "no guess or the guess needs a price that's unknown."
    </p>
    <p>
      "A miss may be another guess's fault, and two errors can cancel, so choose a tick or a cross to "
      "see its working. That has each step's predicted price beside the real one, marks those that "
      "differ, and says where it first goes wrong. Until the case closes, real prices that aren't in "
      "your notebook stay hidden, and a working that needs one can't say where."
    </p>
    <p>
      "With all nine shops guessed, you can rehearse a fix before you try it. That's free too, but it's "
      "only as good as your theory, and a theory that fits your notebook may still be wrong."
    </p>
    <h3>"The small print"</h3>
    <p>
      "All shops reprice together, from the previous round's prices. Each price is rounded to the "
      "nearest cent, with half a cent going up, and stays between $0.01 and {dollars(highest_price)}. "
      "Every case has a one-shop fix that's been tested."
    </p>
  </TitledDialog>
}
