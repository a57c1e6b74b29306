import json

const packed: List<Level> = [2, 1, 3]
const only_one = Crossing { speed: 60, spacing: :close }
const one_and_two = Crossing { speed: 90, spacing: :close }
const only_two = Crossing { speed: 120, spacing: :close }
const two_and_three = Crossing { speed: 150, spacing: :close }

fn played(heard: [Crossing], guess: [Level]) -> Game {
  var game = Game(:dairy, :by_page(0))
  for crossing in heard { game.cross(crossing) }
  for id, level in guess { game.fill(id, level) }
  game
}

fn stars(take game: Game) -> Int? {
  game.lift_cloth()
  game.verdict(packed)?.stars()
}

test "the cloth stays on until every bottle has a level" {
  expect stars(played([], [2, 1])) is none
}

test "a wrong guess earns nothing, however good the crossings were" {
  expect stars(played([one_and_two, two_and_three], [1, 2, 3])) == 0
}

test "a lucky guess earns one star" { expect stars(played([one_and_two], [2, 1, 3])) == 1 }

test "a certain guess earns three stars at par, either way around, and two over par" {
  expect stars(played([only_one, one_and_two, two_and_three], [2, 1, 3])) == 3
  expect stars(played([only_one, one_and_two, two_and_three], [3, 1, 2])) == 3
  expect stars(played([only_one, only_two, one_and_two, two_and_three], [2, 1, 3])) == 2
}

test "help costs the third star" {
  var game = played([one_and_two, two_and_three], [2, 1, 3])
  game.note_help()
  expect stars(game) == 2
}

test "a repeated crossing isn't counted, nor is one that the road doesn't offer" {
  too_fast = Crossing { speed: 480, spacing: :wide }
  expect played([only_one, too_fast, only_two, only_one], []).heard == [only_one, only_two]
}

test "a bottle keeps its level when it's moved, and can be refilled there" {
  var game = played([], [1, 2, 3])
  game.move_bottle(0, 2)
  expect game.guess() == some([2, 3, 1])
  game.fill(0, 2)
  expect game.guess() == some([2, 3, 2])
}

test "a game reads back from JSON, unless it has the wrong number of bottles" {
  game = played([only_one], [3, 1])
  text = json.encode(game)
  expect json.try_decode<Game>(text) == game
  expect json.try_decode<Game>(text.replace("dairy", "night")) is none
}

test "only a count that's been heard can be written, and only within its range" {
  var game = Game(:dairy, :by_page(0), is_by_ear: true)
  game.cross(one_and_two)
  game.write(:bottles(1), 3)
  game.write(:clinks(one_and_two), 2)
  before = game
  game.write(:bottles(1), each(-1, 4))
  game.write(:clinks(one_and_two), 3)
  game.write(:bottles(3), 1)
  game.write(:clinks(only_two), 0)
  expect game == before and game.written_counts().map(it => it.number) == [some(3), none, some(2)]
  expect json.try_decode<Game>(json.encode(game)) == game
}
