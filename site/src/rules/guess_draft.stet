// The form in which a player writes a guess.
import ./form { Checked, percent_advice, price_advice, read_percent, rivals_advice }
import ./formula { Formula, Watch }
import ./money { briefly, read_price }
import ./shop { Shop }
import ./theory { Guess }

pub table Bot | nickname: Str        | habit: Str {
  copycat     | "The copycat"        | "Charges a percentage of one rival."
  hunter      | "The bargain hunter" | "Charges a percentage of the cheaper of two rivals."
  snob        | "The snob"           | "Charges a percentage of the dearer of two rivals."
  chaser      | "The bubble chaser"  | "Copies one rival, but switches to another whose price has soared."
  warrior     | "The price warrior"  | "Copies one rival, but switches to another whose price has crashed."
  old_timer   | "The old-timer"      | "Watches nobody, and never changes its price."
}

// What's in the form, which may be unfinished. `price` is a steady price or a threshold, and a
// tripwire's `second` is the rival that trips it. Each kind ignores the fields that it doesn't use.
pub data GuessDraft {
  bot: Bot = :copycat,
  percent: Text = "100",
  first: Shop? = none,
  second: Shop? = none,
  price: Text = "",
}

// Fills the form in, so that a guess can be changed.
pub fn draft_of(formula: Formula) -> GuessDraft {
  match formula {
    :steady(price) => GuessDraft { bot: :old_timer, price: briefly(price) }
    :bot(percent, watch) => {
      rivals = watch.rivals()
      draft = GuessDraft { percent: "{percent}", first: rivals.get(0), second: rivals.get(1) }
      match watch {
        :one(_) => draft
        :cheaper(_, _) => GuessDraft { ..draft, bot: :hunter }
        :dearer(_, _) => GuessDraft { ..draft, bot: :snob }
        :spike(_, _, above) => GuessDraft { ..draft, bot: :chaser, price: briefly(above) }
        :crash(_, _, below) => GuessDraft { ..draft, bot: :warrior, price: briefly(below) }
      }
    }
  }
}

pub fn GuessDraft.check(self, shop: Shop) -> Checked<Guess> {
  spec has_percent = @percent.trim().to_int() is some(number) and 50 <= number <= 200
  spec has_first = @first is not none and @first != shop
  spec has_second = @second is not none and @second != shop and @second != @first
  spec has_price = read_price(@price) is not none
  claim (result is :ready(_)) == match @bot {
    :copycat => has_percent and has_first
    :hunter | :snob => has_percent and has_first and has_second
    :chaser | :warrior => has_percent and has_first and has_second and has_price
    :old_timer => has_price
  }

  claim if result is :ready(guess) { guess.shop == shop and is_filled_in(self, guess.formula) }

  if @bot == :old_timer {
    price = read_price(@price) else return :unready(price_advice("steady price"))
    return :ready(Guess { shop, formula: :steady(price) })
  }

  percent = read_percent(@percent) else return :unready(percent_advice)
  first = @first else return :unready("Choose whom {shop.title} watches.")
  watch: Watch = match (@bot, @second, read_price(@price)) {
    (:copycat, _, _) => :one(first)
    (_, none, _) => return :unready("Choose a second rival.")
    (:hunter, some(second), _) => :cheaper(first, second)
    (:snob, some(second), _) => :dearer(first, second)
    (:chaser, some(second), some(above)) => :spike(first, second, above)
    (:warrior, some(second), some(below)) => :crash(first, second, below)
    else => return :unready(price_advice("threshold"))
  }

  if rivals_advice(shop, watch) is some(advice) { return :unready(advice) }
  :ready(Guess { shop, formula: :bot(percent, watch) })
}

// Whether this is the formula that's in the form.
spec fn is_filled_in(draft: GuessDraft, formula: Formula) -> Bool {
  (bot, rivals, price) = (draft.bot, (draft.first, draft.second), read_price(draft.price))
  match formula {
    :steady(steady) => bot == :old_timer and price == steady
    :bot(percent, watch) => percent == draft.percent.trim().to_int() and match watch {
      :one(a) => bot == :copycat and draft.first == a
      :cheaper(a, b) => bot == :hunter and rivals == (some(a), some(b))
      :dearer(a, b) => bot == :snob and rivals == (some(a), some(b))
      :spike(a, b, above) => bot == :chaser and rivals == (some(a), some(b)) and price == above
      :crash(a, b, below) => bot == :warrior and rivals == (some(a), some(b)) and price == below
    }
  }
}
