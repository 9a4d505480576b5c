// A shop as it's drawn on the map, with its bot looking out of the window.
import ./geometry/point { Point }
import ./rules/shop { Shop }

// `gaze` is how far the bot's eyes are turned from straight ahead.
pub view Storefront(shop: Shop, gaze: Point) {
  <svg class="storefront" viewBox="0 0 80 58" aria-hidden="true">
    <rect class="wall" x="7" y="16" width="66" height="41" rx="2"/>
    <rect class="door" x="53" y="35" width="13" height="22" rx="1.5"/>
    <rect class="window" x="13" y="35" width="34" height="17" rx="4"/>
    <g class="eyes" style.translate="{gaze.x}px {gaze.y}px">
      <rect x="21" y="40" width="5" height="7" rx="2.5"/>
      <rect x="34" y="40" width="5" height="7" rx="2.5"/>
    </g>
    for stripe in 0..7 {
      <path
        class="stripe"
        class.pale={stripe % 2 == 1}
        d="M{1.5 + F64(stripe) * 11.0} 18h11v8a5.5 5.5 0 0 1 -11 0z"
      />
    }
    <rect class="board" x="4" y="1" width="72" height="18" rx="3"/>
    <text x="40" y="14.2">{shop.title}</text>
  </svg>
}

// A shop's name in running text, beside a dot of its color.
pub view ShopName(shop: Shop) {
  <span class="shop-name shop-{shop.name}">{shop.title}</span>
}
