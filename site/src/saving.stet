// Keeps the mountain in the browser. It doesn't use a storage.slot, since that follows the other
// tabs, and each tab plays its own mountain.
import widgets/toasts
import ./snapshot
import ./world { Settings, World, first_seed }

const storage_key = "mountain"

// The mountain that this tab began with, or has saved since, and what was then in storage. Anything
// else that's found there is another tab's.
var last_saved = ""
var last_stored: Text? = none

// Whether the person has changed anything here since then. The acid's work doesn't count.
var is_changed = false

// This tab is leaving another's save alone.
var is_stopped = false
var has_warned = false

pub fn record_change() { @is_changed = true }

pub fn load() -> (World, Settings) {
  @last_stored = Storage.get(:local, storage_key)
  (world, settings) = find_saved() else (World(first_seed), Settings {})
  @last_saved = snapshot.write(world, settings)
  (world, settings)
}

fn find_saved() -> (World, Settings)? {
  found = snapshot.read(try @last_stored)
  if found is none {
    warn("The saved mountain couldn't be read, so this is the first one again.")
  }

  found
}

// It's all under one key, so a save is one tab's, whole.
pub fn save(world: World, settings: Settings) {
  // Only a person's change lets it write over anything but what this tab found or put there.
  claim before Storage.set(_, _, _) {
    old @is_changed
      or (last Storage.get returned found and (found is none or found == old @last_stored))
  }

  stored = Storage.get(:local, storage_key)
  is_anothers = stored is not none and stored != @last_stored
  if is_anothers and not @is_changed {
    @is_stopped = true
    return
  }

  text = snapshot.write(world, settings)
  if is_anothers or text != @last_saved {
    if not Storage.set(:local, storage_key, text) {
      if not @has_warned {
        warn("This mountain can't be saved in this browser, but you can play on.")
      }

      @has_warned = true
      return
    }

    (@last_saved, @last_stored) = (text, text)
  }

  (@is_changed, @is_stopped) = (false, false)
}

// Only a toast that has a button can be taken away again, which stopping this task does. The styles
// hide that button.
task say_stopped {
  run while @is_stopped

  _ = await toasts.show_with_button(
    "This tab isn't saving. A change here will replace another tab's mountain.",
    "OK",
    kind: :warning,
    duration: 0s,
  )
}

// It stays until it's dismissed, since it may come while the tab is hidden.
fn warn(message: Str) { toasts.show(message, kind: :warning, duration: 0s) }
