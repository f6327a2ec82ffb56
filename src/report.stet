// The coordinator's log, on standard error.
import system
import time

pub fn say(name: Str, message: LogLine) {
  Log.line("{system.unquoted_line("{timestamp(Clock.now())} {name}")}: {message}")
}

pub fn timestamp(moment: Moment) -> Text { time.format(moment.round_down(1s)).replace(".000", "") }

// Such as 1h2m3s, or 310ms.
pub fn span(ms: Int) -> LogLine {
  length = Duration.from_ms(ms)
  system.unquoted_line(time.format_duration(length.round_down(if length < 1m { 1ms } else { 1s })))
}

// Such as "a, b, c, d, e and 3 more".
pub fn first_few(names: [Text]) -> LogLine {
  shown = names.first_items(5)
  rest = names.size - shown.size
  system.unquoted_line(shown.join(", ") + if rest > 0 { " and {rest} more" } else { "" })
}

expect "{span(3_723_456)}" == "1h2m3s"
expect timestamp(Moment.from_ms(61_500)) == "1970-01-01T00:01:01Z"
expect "{span(310)}" == "310ms"
