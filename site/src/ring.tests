test "an arrow runs from its watcher to its rival, and passes no other shop" (link: Link) {
  for layout in [wide, tall] {
    curve = layout.arrow(link)
    expect curve.start.distance(layout.place(link.watcher)) < layout.shop_size * 0.7
    expect curve.end.distance(layout.place(link.rival)) < layout.shop_size * 0.7
    expect curve.start.distance(curve.end) > 20.0

    for step in 0..=20 {
      share = F64(step) / 20.0
      point =
        curve.start.toward(curve.bend, share).toward(curve.bend.toward(curve.end, share), share)
      for shop in link.watcher.others().filter(other => other != link.rival) {
        expect point.distance(layout.place(shop)) > layout.shop_size * 0.5
      }
    }
  }
}
