// The screen waits for its stars. A key never runs a search itself, since that can take minutes.
// The searches are run here instead, where closing the terminal can stop them.
import ./app { App }
import ./closing { time_for_keys, time_to_search }
import ./rescue
import ./typeahead
import ./view

// Runs the view once, and then the searches that its key calls for.
pub fn show_and_search(edit state: App) {
  // The screen has its stars, unless the search for them was cut short.
  claim state.stars.search is not :awaited(_) or last with_stars returned none

  view.show(edit state, is_seen: not typeahead.is_closed())
  if state.take_jump_request() and highlighted(state) is some(marked) { state.jump_to_next(marked) }
  if state.stars.search is :awaited(_) and with_stars(state) is some(searched) { state = searched }
}

// Returns none if it's cut short.
fn with_stars(state: App) -> App? {
  claim if result is some(searched) { searched.stars.search is not :awaited(_) }

  typeahead.compute(time_to_search, () => {
    var searched = copy state
    searched.find_stars()
    searched
  })
}

// Returns the claims that have a ★ or a ☆, or none if it's cut short.
fn highlighted(state: App) -> List<Size>? {
  match state.stars.search {
    :unneeded => List<Size>()
    :found(shown) => shown.rescue.highlighted()
    // The terminal has closed, and there was no time to find the stars. The keys after an `r`
    // depend on where it goes, so a search that's usually quicker gets all their time.
    :awaited(goal) => {
      map = state.map
      typeahead.compute(time_for_keys, () => rescue.stars_or_steps(map.value, goal))
    }
  }
}
