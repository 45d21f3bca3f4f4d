test "the rings keep their frames when the position wraps" {
  var history = History { position: u32.max_value() }
  history.record(0, Frame { number: 0, layer: 3, needs: 0b1 })
  history.advance(5)
  expect history.layer(5) == 3 and history.needs(5) == only(6)
}
