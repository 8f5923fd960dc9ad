// The headlines, each of which leads back to the stop before its event.
import ../overview { Story }
import ../session/requests
import ./ages { age_of }

pub view News(stories: [Story]) {
  <section class="news">
    <h2>"Latest events"</h2>
    if stories.is_empty() { <p class="note">"Nothing has collided or torn yet."</p> }
    <ol>
      for story in stories {
        <li>
          <button
            class="plain"
            class.to-come={story.is_to_come}
            disabled={story.stop is none}
            on.click={if story.stop is some(steps) { requests.travel(:to_stop(steps)) }}
          >
            <span>"{age_of(story.headline.step)} Myr"</span><span>{story.headline.text}</span>
          </button>
        </li>
      }
    </ol>
  </section>
}
