// The keys that the page saves under. Every page on a site shares one storage, so each key begins
// with the game's name.
import storage
import ./packing { Seed }
import ./progress { Progress }

pub const progress_key = "bottles-over-the-cattle-grid/progress"
pub const first_seed_key = "bottles-over-the-cattle-grid/first_seed"
pub const muted_key = "bottles-over-the-cattle-grid/muted"

// Earlier versions saved here. Another page may be using these keys, so they're only ever read.
live old_progress = storage.slot<Progress?>("progress", none)
live old_first_seed = storage.slot<Seed?>("first_seed", none)
live old_muted = storage.slot("muted", false)

// What an earlier version left, as the page opens, unless the key that took its place is in use.
pub var inherited_progress = if is_unused(progress_key) { @old_progress.value } else { none }
pub var inherited_seed = if is_unused(first_seed_key) { @old_first_seed.value } else { none }

// Any page might have saved `true`, so that counts only beside something else of the game's.
pub var inherited_mute = is_unused(muted_key)
  and @old_muted.value
  and (@inherited_progress is not none or @inherited_seed is not none)

fn is_unused(key: Str) -> Bool { Storage.get(:local, key) is none }
