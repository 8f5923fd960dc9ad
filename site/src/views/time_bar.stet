// The clock, its speeds and the timeline, which lie beneath the picture.
import icons { Icon }
import ../overview { Overview }
import ../rules/planet { steps_per_million_years }
import ../session/display
import ../session/playback
import ../session/requests
import ../timeline { steps_per_stop }
import ./ages { age_of }
import ./slider { Slider }

pub view TimeBar() {
  overview = display.timeline_overview

  <section class="time" class.past={overview.is_past} aria-label="Time">
    <div class="pace">
      <p class="age">
        <b>{age_of(overview.showing)}</b>" million years"
      </p>
      <Speeds/>
      <div class="trips">
        <button
          class="small"
          disabled={not overview.is_past}
          on.click={requests.travel(:back_to_now)}
        >
          "Back to now"
        </button>
        <button class="small" disabled={not overview.is_past} on.click={requests.travel(:go_on)}>
          "Go on from here"
        </button>
        <button class="small" on.click={requests.travel(:start_again)}>"Start again"</button>
      </div>
    </div>
    <Stops overview={overview}/>
  </section>
}

view Speeds() {
  <div class="segmented">
    <button aria-label="Pause" aria-pressed={playback.is_paused} on.click={playback.toggle_pause()}>
      <Icon name={icons.pause}/>
    </button>
    for speed in [1, 2, 4] {
      <button
        aria-pressed={playback.speed == speed and not playback.is_paused}
        on.click={playback.play_at(speed)}
      >
        "{speed}×"
      </button>
    }
  </div>
}

// The slider counts in millions of years, and now is one notch after the latest past stop.
const notch = steps_per_stop / steps_per_million_years

view Stops(overview: Overview) {
  first = overview.oldest_stop / steps_per_million_years
  last = first + overview.past_stops * notch

  // A thumb that waited for the next frame would spring back from under the finger.
  thumb = match requests.next_trip {
    :to_stop(steps) => steps / steps_per_million_years
    :back_to_now => last
    else => if overview.is_past { overview.showing / steps_per_stop * notch } else { last }
  }

  spoken_age = if overview.is_past {
    age_of(overview.showing)
  } else {
    "Now, {age_of(overview.now)}"
  }

  <div class="timeline">
    <button class="small icon" aria-label="Earlier stop" on.click={requests.travel(:earlier)}>
      <Icon name={icons.chevron_left}/>
    </button>
    <div class="track">
      <Marks overview={overview}/>
      <Slider
        aria-label="Timeline"
        aria-valuetext="{spoken_age} million years"
        min={first}
        max={last}
        step={notch}
        thumb={thumb}
        can_choose_thumb={overview.is_past}
        on.choose={choose(value, last)}
        on.keydown={use_key(event)}
      />
      <p class="note ends"><span>"{age_of(overview.oldest_stop)} Myr"</span><span>"Now"</span></p>
    </div>
    <button class="small icon" aria-label="Later stop" on.click={requests.travel(:later)}>
      <Icon name={icons.chevron_right}/>
    </button>
  </div>
}

view Marks(overview: Overview) {
  span = max(overview.past_stops, 1) * steps_per_stop

  <div class="marks" aria-hidden="true">
    for story in overview.news {
      since_oldest = story.headline.step - overview.oldest_stop
      if since_oldest >= 0 {
        <i
          class="mark-{story.headline.kind.name}"
          style.left="{F64(since_oldest) / F64(span) * 100.0}%"
        ></i>
      }
    }
  </div>
}

fn choose(million_years: Int, now: Int) {
  requests.travel(
    if million_years == now {
      :back_to_now
    } else {
      :to_stop(million_years * steps_per_million_years)
    }
  )
}

// During a replay the thumb is on the stop that was last passed. The slider alone could never
// choose that one, so its keys are handled here, and a press on it by `can_choose_thumb`.
fn use_key(event: KeyEvent) {
  match event.key {
    "ArrowLeft" | "ArrowDown" => requests.travel(:earlier)
    "ArrowRight" | "ArrowUp" => requests.travel(:later)
    "Home" => requests.travel(:to_stop(display.timeline_overview.oldest_stop))
    else => return
  }

  event.prevent_default()
}
