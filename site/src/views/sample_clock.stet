// The sample week has a clock of its own, which the visitor moves.
import icons { Icon }
import ../rules/times { hour, quarter }
import ../state

pub view SampleClock() {
  var is_playing = false

  task play {
    run while @is_playing

    while state.is_sample and not state.is_day_over {
      await sleep(200ms)
      state.wind_clock(5)
    }

    @is_playing = false
  }

  if not state.is_sample { return }
  <div class="row" role="group" aria-label="The sample's clock">
    <button class="small" disabled={state.is_day_over} on.click={@is_playing = not @is_playing}>
      if @is_playing {
        <Icon name={icons.pause}/>"Pause"
      } else {
        <Icon name={icons.play}/>"Play the day"
      }
    </button>
    <button class="small" disabled={state.is_day_over} on.click={state.wind_clock(quarter)}>
      "+15 min"
    </button>
    <button class="small" disabled={state.is_day_over} on.click={state.wind_clock(hour)}>
      "+1 h"
    </button>
  </div>
}
