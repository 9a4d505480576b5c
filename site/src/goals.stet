// The three stars that a case can earn.
import icons { Icon }
import ./investigation { investigation }
import ./rules/score { Star }

pub view Goals(game: investigation) {
  <div class="goals">
    if game.file.is_replay {
      <p class="replay">"This is a " <b>"replay"</b> ", since you've seen the answers."</p>
    }
    <ul aria-label="Stars to earn">
      for star in Star.all {
        is_earned = game.shows_verdict and score.earns(game.puzzle, game.file, star)
        <li class.earned={is_earned}>
          <StarIcon is_lit={is_earned}/>
          if game.shows_verdict {
            <span class="sr-only">
              if is_earned { "Earned: " } else { "Missed: " }
            </span>
          }
          <span class="aim">
            match star {
              :grounded => "Bring the pencil back to earth"
              :mapped => "Draw all {game.puzzle.market.links().size} arrows, and no others"
              :thrifty => "At most {game.puzzle.allowance()} pins, and no failed fix"
            }
          </span>
          <span class="progress"><Progress game={game} star={star}/></span>
        </li>
      }
    </ul>
  </div>
}

view Progress(game: investigation, star: Star) {
  match star {
    :grounded => {}
    :mapped if game.shows_verdict => {
      judged = score.judge_map(game.puzzle.market, game.file.arrows)
      "{judged.right.size} right, {judged.wrong.size} wrong"
    }
    :mapped => "{game.file.arrows.size} drawn"
    :thrifty => {
      {game.file.pins.size.with_noun("pin", "pins")}

      // The count could include the fix that's playing, if another tab tried it. So it waits for
      // every trial, as the workshop's list does.
      if not game.is_trial_playing and not game.file.failed_fixes.is_empty() {
        ", {game.file.failed_fixes.size} failed"
      }
    }
  }
}

pub view StarIcon(is_lit: Bool) {
  <span class="star" class.lit={is_lit}><Icon name={icons.star}/></span>
}
