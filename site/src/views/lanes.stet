// The rows of the timeline, which all share one scale of hours.
import ../rules/times { Minute, Span, clock, hour }

pub data Scale { hours: Span, now: Minute }

// How far along a lane a minute is, as a percentage.
pub fn Scale.left(self, minute: Int) -> F64 {
  100.0 * F64(minute.clamp(@hours.from, @hours.until) - @hours.from) / F64(@hours.length())
}

pub fn Scale.width(self, span: Span) -> F64 { @left(span.until) - @left(span.from) }

pub view Lane(scale: Scale, label: view(), children: view(), ...div) {
  <div class="lane" ...>
    <div class="label">label()</div>
    <div class="track" style.background-size="{scale.left(scale.hours.from + hour)}% 100%">
      <div
        class="elapsed"
        class.is-now={scale.hours.covers(scale.now)}
        style.width="{scale.left(scale.now)}%"
      ></div>
      children()
    </div>
  </div>
}

pub view Ruler(scale: Scale) {
  <div class="lane ruler" aria-hidden="true">
    <div></div>
    <div class="hours">
      for minute in scale.hours.from..scale.hours.until by hour {
        <span>{(minute / hour).zero_pad(2)}<span class="minutes">":00"</span></span>
      }
      if scale.hours.covers(scale.now) {
        <b style.left="{scale.left(scale.now)}%">{clock(scale.now)}</b>
      }
    </div>
  </div>
}
