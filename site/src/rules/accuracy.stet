// How close a guess came to its shop's secret formula.
import ./formula { Formula, Prices }

pub table Accuracy | words: Str {
  exact            | "exact"
  near             | "right but for its threshold"
  wrong            | "wrong"
}

pub fn judge(guess: Formula, secret: Formula) -> Accuracy {
  claim (result == :exact) == match guess {
    :bot(percent, :cheaper(a, b)) => secret == guess or secret == :bot(percent, :cheaper(b, a))
    :bot(percent, :dearer(a, b)) => secret == guess or secret == :bot(percent, :dearer(b, a))
    else => secret == guess
  }

  claim (result == :near)
    == (guess != secret and match (guess, secret) {
      (:bot(percent, :spike(a, b, _)), :bot(_, :spike(_, _, above))) =>
        secret == :bot(percent, :spike(a, b, above))
      (:bot(percent, :crash(a, b, _)), :bot(_, :crash(_, _, below))) =>
        secret == :bot(percent, :crash(a, b, below))
      else => false
    })

  if guess == secret { return :exact }
  (:bot(guessed_percent, guessed), :bot(percent, watch)) = (guess, secret) else return :wrong
  if guessed_percent != percent { return :wrong }
  match (guessed, watch) {
    (:cheaper(a, b), :cheaper(c, d)) | (:dearer(a, b), :dearer(c, d)) if a == d and b == c => :exact
    (:spike(a, b, _), :spike(c, d, _)) | (:crash(a, b, _), :crash(c, d, _)) if a == c and b == d =>
      :near
    else => :wrong
  }
}

// No experiment could tell an exact guess from the secret formula.
pub proof fn exact_guess_charges_the_same(guess: Formula, secret: Formula, previous: Prices) {
  require judge(guess, secret) == :exact
  claim guess.price(previous) == secret.price(previous)
}
