// All that's remembered between visits: a game for each road that's been opened, and what's been
// won.
import json { Json }
import ./game { Game }
import ./packing { Packing, crate_of }
import ./road { Road }

// `best` has the most stars won on each road, by the road's name, and `good_ears` has the roads
// where that badge has been won.
pub data Progress {
  game: Game,
  waiting: List<Game> = [],
  best: Map<Text, Int> = Map(),
  good_ears: List<Road> = [],
}

pub Progress is Json

// The game that the player would find on this road, if it has been opened.
spec fn game_on(progress: Progress, road: Road) -> Game? {
  if progress.game.road == road { return progress.game }
  progress.waiting.last_where(game => game.road == road)
}

// Sets the present game aside, and takes up the one on `road`. If that has none, it starts one.
pub fn Progress.go_to(edit self, road: Road, packing: Packing, is_by_ear: Bool) {
  claim @game.road == road
  claim @game == old @game or @waiting.has(old @game)
  claim @game == (game_on(old self, road) else Game(road, packing, is_by_ear))
  claim identical(@best, old @best) and @good_ears == old @good_ears
  claim old @game.road == road or @waiting.all(game => game.road != road)

  // Changing roads never loses or alters the game on another.
  claim every other: Road {
    other == road or game_on(self, other) == game_on(old self, other)
  }

  if @game.road == road { return }
  next = @waiting.last_where(game => game.road == road) else Game(road, packing, is_by_ear)
  @waiting.retain(game => game.road != road)
  @waiting.push(replace(edit @game, next))
}

pub fn Progress.stars_on(self, road: Road) -> Int { @best.get(road.name) else 0 }

pub fn Progress.lift_cloth(edit self) {
  // The guess is judged against this game's own crate, and its stars count for this road alone.
  // A worse game never takes stars away.
  claim every road: Road {
    if road == @game.road and @game.verdict(crate_of(road, @game.packing())) is some(verdict) {
      @stars_on(road) == max(old @stars_on(road), verdict.stars())
    } else {
      @stars_on(road) == old @stars_on(road)
    }
  }

  // Good Ear is added just where it's earned, and is never taken away.
  claim every road: Road {
    @good_ears.has(road)
      == (old @good_ears.has(road)
        or (road == @game.road
          and @game.verdict(crate_of(road, @game.packing()))?.has_good_ear == true))
  }

  claim @game.is_lifted == (old @game.guess() is not none)
  claim @game.road == old @game.road and @game.packing() == old @game.packing()
  claim @game.bottles == old @game.bottles and @game.heard == old @game.heard
  claim @game.was_helped == old @game.was_helped and @game.is_by_ear == old @game.is_by_ear
  claim identical(@game.written, old @game.written)
  claim @waiting == old @waiting

  @game.lift_cloth()
  verdict = @game.verdict(crate_of(@game.road, @game.packing())) else return
  @best[@game.road.name] = max(@stars_on(@game.road), verdict.stars())
  if verdict.has_good_ear and not @good_ears.has(@game.road) { @good_ears.push(@game.road) }
}

// Throws the present game away, for a new crate on the same road.
pub fn Progress.swap_crate(edit self, packing: Packing, is_by_ear: Bool) {
  claim identical(self, Progress { ..old self, game: Game(old @game.road, packing, is_by_ear) })

  @game = Game(@game.road, packing, is_by_ear)
}
