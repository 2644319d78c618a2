// A date and time in the reader's own style, which can wrap anywhere but inside the time.
import locale

pub view DateTime(at: Moment) {
  time = locale.moment_time(at)
  (before, after) = locale.date_time(at).cut_text(time)

  <span>
    {before}
    if after is some(rest) { <span class="unbroken">{time}</span> {rest} }
  </span>
}
