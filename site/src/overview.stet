// What the timeline, the tally and the news show. Ages are in steps.
import ./chronicle { Headline, Tally }
import ./timeline { Timeline, steps_per_stop }

// The news has this many headlines, however old they are.
const always_listed = 6

// A headline in the news. `number` counts from the planet's first, and `stop` is where a press
// goes.
pub data Story { key number: Int, headline: Headline, is_to_come: Bool, stop: Int? }

pub data Overview {
  is_past: Bool = false,
  showing: Int = 0,
  now: Int = 0,
  oldest_stop: Int = 0,
  past_stops: Int = 0,
  tally: Tally = Tally {},
  news: List<Story> = [],
}

pub fn Overview.new(timeline: Timeline) -> Overview {
  (showing, now) = (timeline.showing().planet.steps, timeline.present.planet.steps)
  Overview {
    is_past: timeline.past is not none,
    showing,
    now,
    oldest_stop: timeline.oldest_stop(),
    past_stops: timeline.past_stops().size,
    tally: timeline.chronicle.tally(now),
    news: news_of(timeline.chronicle.headlines, timeline.oldest_stop(), showing),
  }
}

// It's newest first.
fn news_of(headlines: [Headline], oldest_stop: Int, showing: Int) -> List<Story> {
  var news = List<Story>()
  for number, headline in reverse headlines {
    if headline.step < oldest_stop and news.size >= always_listed { break }

    stop = stop_before(headline.step, oldest_stop)
    news.push(Story { number, headline, is_to_come: headline.step > showing, stop })
  }

  news
}

// An event on the very step of a stop has already happened there.
fn stop_before(step: Int, oldest_stop: Int) -> Int? {
  claim if result is some(stop) {
    stop % steps_per_stop == 0 and oldest_stop <= stop < step <= stop + steps_per_stop
  }

  claim if oldest_stop % steps_per_stop == 0 { (result is none) == (step <= oldest_stop) }

  stop = (step - 1).floor_div(steps_per_stop) * steps_per_stop
  if stop < oldest_stop { return none }
  stop
}

test stop_before {
  2240, 0    => 2200
  2201, 2200 => 2200
  2200, 0    => 2100
  2200, 2200 => none
}

fn listed(steps: [Int], oldest_stop: Int, showing: Int) -> List<Text> {
  headlines = steps.map(step => Headline { kind: :rift, step, position: 0, text: "" })
  news_of(headlines, oldest_stop, showing).map(story => {
    "{story.headline.step}{if story.is_to_come { " to come" } else { "" }}"
  })
}

test "the news has every headline since the oldest stop, and always the latest six" {
  steps = [10, 20, 99, 100, 150, 160, 170, 200, 200, 201]
  expect listed([], 0, 0) == []
  expect listed(steps, 100, 200) == ["201 to come", "200", "200", "170", "160", "150", "100"]
  expect listed(steps, 200, 300) == ["201", "200", "200", "170", "160", "150"]
  expect listed(steps[..2], 200, 300) == ["20", "10"]
}
