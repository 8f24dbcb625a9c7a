// Keeps this tab in step with the browser's others.
import storage
import tab
import ./game
import ./saves

live watcher = storage.watch(saves.search_prefix, on.outside_change: game.catch_up())

// A tab hears nothing while it's frozen, or kept for Back.
task wake {
  run while tab.visible

  game.catch_up()
}
