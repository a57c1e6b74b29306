expect Road.all.map(road => Int(road.arrangements().size)) == [27, 256, 1024, 3125, 15_625]
expect Road.all.map(road => Int(road.crossings().size)) == [27, 33, 33, 45, 45]

test "every level can be shaken alone, at its own rate" (road: Road) {
  for level in road.all_levels() {
    expect road.crossings().any(crossing => {
      crossing.strength(level) == 100 and road.all_levels().count(it => crossing.shakes(it)) == 1
    })
  }
}
