// All that's remembered between visits: a game for each road that's been opened, and the stars won.
import json { Json }
import ./game { Game }
import ./packing { Seed }
import ./road { Road }

pub data Progress { game: Game, waiting: List<Game> = [] }

pub Progress is Json

// Sets the present game aside, and takes up the one on `road`. If that has none, `seed` starts one.
pub fn Progress.go_to(edit self, road: Road, seed: Seed) {
  claim @game.road == road
  claim @game == old @game or @waiting.has(old @game)

  if @game.road == road { return }
  next = @waiting.first_where(game => game.road == road) else Game(road, seed)
  @waiting.retain(game => game.road != road)
  @waiting.push(replace(edit @game, next))
}
