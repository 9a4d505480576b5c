// The geometry of the map, where the shops stand in a ring.
import math
import ./rules/shop { Shop, shop_count }

pub data Point { x: F64, y: F64 }

// `shop_size` is the width of a shop, in the same units as the map.
pub data Ring { width: F64, height: F64, shop_size: F64 }

pub const wide = Ring { width: 720.0, height: 484.0, shop_size: 112.0 }
pub const tall = Ring { width: 380.0, height: 500.0, shop_size: 90.0 }

fn Ring.center(self) -> Point { Point { x: @width / 2.0, y: @height / 2.0 + 4.0 } }

pub fn Ring.place(self, shop: Shop) -> Point {
  angle = F64(Int(shop)) * math.tau / F64(shop_count)
  Point {
    x: @center().x + angle.sin() * (@width * 0.48 - @shop_size / 2.0),
    y: @center().y - angle.cos() * (@height / 2.0 - @shop_size * 0.42),
  }
}
