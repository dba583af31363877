test "a portion goes from the carcass to a cache, and is eaten only once" {
  var food = Food.new(5)
  cache = Cache { owner: 20, spot: Spot { x: 3, y: 4 } }
  food.eat()
  food.hide(cache)
  expect (food.remaining, food.caches.size, food.eaten) == (3, 1, 1)

  expect not food.dig_up(Cache { ..cache, owner: 21 })
  expect food.dig_up(cache)
  expect not food.dig_up(cache)
  expect (food.remaining, food.caches.size, food.eaten) == (3, 0, 2)
}
