// Keeps the mountain in the browser. It doesn't use a storage.slot, since that follows the other
// tabs, and each tab plays its own mountain.
import widgets/toasts
import ./snapshot
import ./world { Settings, World, first_seed }

const storage_key = "mountain"

// What this tab began with, or has saved since. Until that changes, another tab's save is left be.
var last_saved = ""
var has_warned = false

pub fn load() -> (World, Settings) {
  (world, settings) = find_saved() else (World(first_seed), Settings {})
  @last_saved = snapshot.write(world, settings)
  (world, settings)
}

fn find_saved() -> (World, Settings)? {
  found = snapshot.read(try Storage.get(:local, storage_key))
  if found is none {
    warn("The saved mountain couldn't be read, so this is the first one again.")
  }

  found
}

// It's all under one key, so the last tab to save wins whole.
pub fn save(world: World, settings: Settings) {
  text = snapshot.write(world, settings)
  if text == @last_saved { return }
  if Storage.set(:local, storage_key, text) {
    @last_saved = text
  } else if not @has_warned {
    @has_warned = true
    warn("This mountain can't be saved in this browser, but you can play on.")
  }
}

// It stays until it's dismissed, since it may come while the tab is hidden.
fn warn(message: Str) { toasts.show(message, kind: :warning, duration: 0s) }
