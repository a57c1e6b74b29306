// All that's remembered between visits: a game for each road that's been opened, and the stars won.
import json { Json }
import ./game { Game }
import ./packing { Seed, pack }
import ./road { Road }

// `best` has the most stars won on each road, by the road's name.
pub data Progress { game: Game, waiting: List<Game> = [], best: Map<Text, Int> = Map() }

pub Progress is Json

// Sets the present game aside, and takes up the one on `road`. If that has none, `seed` starts one.
pub fn Progress.go_to(edit self, road: Road, seed: Seed) {
  claim @game.road == road
  claim @game == old @game or @waiting.has(old @game)

  if @game.road == road { return }
  next = @waiting.first_where(game => game.road == road) else Game(road, seed)
  @waiting.retain(game => game.road != road)
  @waiting.push(replace(edit @game, next))
}

pub fn Progress.stars_on(self, road: Road) -> Int { @best.get(road.name) else 0 }

pub fn Progress.lift_cloth(edit self) {
  // A worse game never takes stars away.
  claim every road: Road { @stars_on(road) >= old @stars_on(road) }

  @game.lift_cloth()
  verdict = @game.verdict(pack(@game.road, @game.seed)) else return
  @best[@game.road.name] = max(@stars_on(@game.road), verdict.stars())
}

// Throws the present game away, for a new crate on the same road.
pub fn Progress.repack(edit self, seed: Seed) { @game = Game(@game.road, seed) }
