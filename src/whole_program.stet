// What the routes that hold a whole program share: storing it, reading it and fetching its range.
import error
import server/http
import ./gcode

pub const time_limit: Duration = 2m

// A whole program can take more than a request's share of a core. A route that has its own time
// limit may do that even while the server is busy, and `cpu` then limits each stretch between
// pauses. Copying a text, or growing or dropping its blocks, can't be paused, and takes over the
// usual 250 ms when many requests want memory at once.
pub const options: http.Options = http.Options { time_limit, cpu: 10s }

// A route that takes megabytes, or works for minutes, isn't stopped for one slow step. main.stet
// claims this of every group of routes, so that it also covers one that doesn't use `options`.
pub spec fn outlasts_a_slow_step(group: http.Options) -> Bool {
  is_heavy = (group.max_body else 0) > 1 << 20 or (group.time_limit else 0s) > 1m
  not is_heavy or (group.cpu is some(step) and step >= 5s)
}

pub fn refusal(unreadable: gcode.Unreadable) -> error.Error {
  refused = error.new(422, "a line can't be read", code: "unreadable_program")
  values: List<(Text, Text)> = [("line", "{unreadable.line}"), ("reason", unreadable.reason)]
  error.with_sentence(refused, `line {line} {reason}`, values)
}
