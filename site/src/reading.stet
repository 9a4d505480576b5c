// A shop's price, marked with how it moved.
import icons { Icon }
import ./rules/money { dollars, million_dollars }
import ./rules/movement { Reading }

pub view PriceTag(reading: Reading) {
  <span
    class="price tag tag-{reading.movement.name}"
    class.long={reading.price >= 10 * million_dollars}
  >
    match reading.movement {
      :up => <span class="sign" role="img" aria-label="higher">"▲"</span>
      :down => <span class="sign" role="img" aria-label="lower">"▼"</span>
      :pinned => <span class="sign" role="img" aria-label="pinned"><Icon name={icons.pin}/></span>
      :unmoved => {}
    }
    {dollars(reading.price)}
  </span>
}
