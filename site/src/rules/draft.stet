// Which new formulas a player may try.
import ./form { Checked, percent_advice, read_percent, rivals_advice }
import ./formula { Watch }
import ./repair { Fix }
import ./shop { Shop }

pub table Choice | words: Str {
  one            | "one rival"
  cheaper        | "the cheaper of"
  dearer         | "the dearer of"
}

// What's in the form, which may be unfinished.
pub data Draft {
  percent: Text = "100",
  choice: Choice = :one,
  first: Shop? = none,
  second: Shop? = none,
}

pub fn Draft.check(self, shop: Shop) -> Checked<Fix> {
  spec has_percent = @percent.trim().to_int() is some(number) and 50 <= number <= 200
  spec has_first = @first is not none and @first != shop
  spec has_second = @second is not none and @second != shop and @second != @first
  claim (result is :ready(_)) == (has_percent and has_first and (@choice == :one or has_second))

  // The fix that's tried is the one in the form, and is never a tripwire.
  claim if result is :ready(fix) { fix.shop == shop and fix.percent == @percent.trim().to_int() }
  claim if result is :ready(fix) {
    match fix.watch {
      :one(a) => @choice == :one and @first == a
      :cheaper(a, b) => @choice == :cheaper and @first == a and @second == b
      :dearer(a, b) => @choice == :dearer and @first == a and @second == b
      :spike(_, _, _) | :crash(_, _, _) => false
    }
  }

  percent = read_percent(@percent) else return :unready(percent_advice)
  watch = @watch() else return :unready("Choose whom {shop.title} should watch.")
  if rivals_advice(shop, watch) is some(advice) { return :unready(advice) }
  :ready(Fix { shop, percent, watch })
}

fn Draft.watch(self) -> Watch? {
  match @choice {
    :one => Watch.one(try @first)
    :cheaper => Watch.cheaper(try @first, try @second)
    :dearer => Watch.dearer(try @first, try @second)
  }
}
