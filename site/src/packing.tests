import ./helpers { fair_crates }

test "a crate has a twin if the same pairs of bottles can be chained in another order" {
  expect has_twin(:moor, [1, 1, 1, 2, 1])
  expect has_twin(:moor, [1, 2, 3, 1, 4])
  expect not has_twin(:moor, [2, 1, 1, 1, 1])
}

// These leave out mirror images, and came from a separate model of the rules.
table fair_count(road: Road) -> Int {
  :dairy   => 18
  :orchard => 136
  :moor    => 364
  :ridge   => 1155
  :night   => 3545
}

test "each road has plenty of fair crates, and only those are packed" {
  set_time_limit(120s)
  road = each(Road.all)
  fair = fair_crates(road)
  expect road.arrangements().count(it => fair.has(it) and it <= it.reversed()) == fair_count(road)

  var packed = Set<List<Level>>()
  for seed in 0..20 {
    crate = pack(road, seed)
    expect fair.has(crate) and Set.of(crate).size > 1
    packed.add(crate)
  }

  expect packed.size >= 10
}

// Links and saved games give the page's own crates by road and seed, so these can never change.
// Several of them are repacked, both for being all alike and for having a twin.
table shipped_crates(road: Road) -> Str {
  :dairy   => "231 322 131 321 132 122 133 313 322 321 211 113"
  :orchard => "2433 2441 3131 3332 2232 2443 2213 3331 1244 1123 1322 1421"
  :moor    => "31342 22341 12123 41313 13321 41233 24233 34421 42124 34141 12333 43222"
  :ridge   => "43221 11422 11145 22313 34353 31153 54245 54345 13555 22443 15444 53545"
  :night   => "345111 335122 532223 543235 115342 223111 532223 314241 421154 244442 332444 444332"
}

test "a road and a seed mean the crate that they always have" {
  road = each(Road.all)
  seeds: List<Seed> = [0, 1, 2, 3, 4, 5, 6, 7, 8, 9, 4217, 999_999]
  crates = seeds.map(seed => pack(road, seed).map(level => "{level}").join(""))
  expect crates.join(" ") == shipped_crates(road)
}

test "just the fair crates can be packed by hand, and each comes out as it went in" {
  set_time_limit(120s)
  road = each(Road.all)
  fair = fair_crates(road)

  // The last two roads have too many to try them all.
  rows = road.arrangements()
  for index in 0..rows.size by 1 + rows.size / 1025 * 17 {
    crate = rows[index]
    expect pack_by_hand(road, crate, 0).map(it => crate_of(road, it))
      == if fair.has(crate) { some(crate) } else { none }
  }
}

test "bottles that are all alike can be packed by hand" {
  road = each(Road.all)
  for level in road.all_levels() {
    crate = List.filled(road.slots, level)
    expect pack_by_hand(road, crate, 0).map(it => crate_of(road, it)) == some(crate)
  }
}

test "a disguise that stands for no fair crate doesn't unpack, and is repacked" {
  disguise = disguise_of(each<List<Level>>([1, 1, 1, 2, 1], [1, 2, 3], [5, 4, 3, 2, 1]))
  expect unpack(:moor, disguise) is none
  expect crate_of(:moor, :by_hand(disguise, none)) == pack(:moor, disguise)
}

// Whether `text` has these levels in order, whatever is between them.
fn spells(text: Str, levels: [Level]) -> Bool {
  level = levels.first() else return true
  (_, some(rest)) = text.cut_text("{level}") else return false
  spells(rest, levels[1..])
}

test "no disguise spells out its crate's levels, either way around" {
  expect spells("1-203", [1, 2, 3]) and not spells("132", [1, 2, 3])
  for crate in each(Road.all).arrangements() {
    digits = "{disguise_of(crate)}"
    expect not spells(digits, crate) and not spells(digits, crate.reversed())
  }
}
