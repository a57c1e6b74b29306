// All that the page keeps in the browser, and how an earlier version's save is taken in.
import storage
import ./game { Game }
import ./packing { Seed, random_seed }
import ./progress { Progress }

// Every page on a site shares one storage, so each key begins with the game's name.
pub const progress_key = "bottles-over-the-cattle-grid/progress"
pub const first_seed_key = "bottles-over-the-cattle-grid/first_seed"
pub const muted_key = "bottles-over-the-cattle-grid/muted"

// Earlier versions saved here. Another page may be using these keys, so they're only ever read.
live old_progress = storage.slot<Progress?>("progress", none)
live old_first_seed = storage.slot<Seed?>("first_seed", none)
live old_muted = storage.slot("muted", false)

// What an earlier version left, apart from anything whose new key is already in use.
data OldSave { progress: Progress?, first_seed: Seed?, is_muted: Bool = false }

// This is read once, as the page opens, so nothing that another page saves later is taken for it.
var inherited = read_old_save()

fn read_old_save() -> OldSave {
  found = OldSave {
    progress: if is_unused(progress_key) { @old_progress.value } else { none },
    first_seed: if is_unused(first_seed_key) { @old_first_seed.value } else { none },
  }

  // Any page might have saved `true`, so that counts only beside something else of the game's.
  if found.progress is none and found.first_seed is none { return found }
  OldSave { ..found, is_muted: is_unused(muted_key) and @old_muted.value }
}

fn is_unused(key: Str) -> Bool { Storage.get(:local, key) is none }

// Each slot's default is what the old save has, if anything, or else what a new player gets. So an
// old save opens even if there's no room to copy it.
var default_seed = @inherited.first_seed else random_seed()
live new_progress = Progress { game: Game(:dairy, :by_page(@first_seed.value)) }

live first_seed = storage.slot(first_seed_key, @default_seed, shows_notice: false)
pub live progress = storage.slot(progress_key, @inherited.progress else @new_progress)
pub live muted = storage.slot(muted_key, @inherited.is_muted)

// A player's first crate can be shared before any move has saved it, so its seed is kept at once,
// and again if it's erased. It has a key of its own, so that opening the page never writes over
// progress that it can't read.
task keep_first_seed {
  run while @first_seed.found is none

  @first_seed.set(@default_seed)
}

// The rest of an old save is copied at once too, since another page may write over it before the
// player's next move.
task copy_old_save {
  if @inherited.progress is not none { @progress.set(@progress.value) }
  if @inherited.is_muted { @muted.set(true) }
}
