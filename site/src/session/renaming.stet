// The state of the name box.
import widgets/toasts
import ../rules/continent { Identity }
import ../timeline { Timeline }
import ./display
import ./playback
import ./refusals
import ./requests

// The continent that the name box is open for, and why the last name that was tried can't be given.
pub data Renaming { continent: Identity, refusal: Text? = none }

pub var under_way: Renaming? = none

pub fn start(continent: Identity) {
  playback.pause()
  if display.timeline_overview.is_past { return toasts.show(refusals.past_message) }

  @under_way = Renaming { continent }
}

pub fn submit(typed: Str) {
  if @under_way is some(open) { requests.add(:rename(open.continent, typed)) }
}

pub fn stop() { @under_way = none }

internal fn give_name(edit timeline: Timeline, continent: Identity, typed: Str) {
  if refusals.attempt(edit timeline, :rename(continent, typed)) is some(reason) {
    // The box may have been closed since.
    if edit @under_way is some(open) { open.refusal = reason }
  } else {
    stop()
    display.show_figures(timeline)
  }
}
