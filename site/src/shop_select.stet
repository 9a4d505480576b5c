// The lists that a shop is chosen from.
import ./investigation { investigation }
import ./rules/shop { Shop }

// All three tools work on one selected shop, which is also the one that's chosen on the map.
pub view ShopSelect(label: Str, game: investigation) {
  <select aria-label={label} value={game.selected} on.change={game.select(value)}>
    <ShopOptions/>
  </select>
}

pub view RivalSelect(label: Str, edit rival: Shop?) {
  <select aria-label={label} value={edit @rival}>
    <option value="">"Choose…"</option>
    <ShopOptions/>
  </select>
}

view ShopOptions() {
  for shop in Shop.all { <option value={shop.name}>{shop.title}</option> }
}
