// Runs the real main on a simulated network and clock, so a wait takes no time and a race can be
// repeated. The tests that use this are in scenes/, with a file for each topic.
import server/scenarios
import ./scenes/helpers { token }

pub fn with_server(flags: [Str] = [], scenario: fn()) { with_program(main, flags, scenario) }

// A scene's machine has room for about 50,000 connections, so this is how to test a small one.
pub fn with_listener(listening: listener.Options, flags: [Str], scenario: fn()) {
  with_program(() => serve_as_main(listening), flags, scenario)
}

fn serve_as_main(listening: listener.Options) -> u8 {
  serve(listening) catch e { panic("the server didn't start: {e}") }
  0
}

fn with_program(program: concurrent fn() -> u8, flags: [Str], scenario: fn()) {
  volunteers = "VOLUNTEER_TOKENS=ann:{token("ann")},bo:{token("bo")},cy:{token("cy")}"
  producers = "PRODUCER_TOKENS=pat:{token("pat")}"
  var settings: List<Str> = [volunteers, producers, "--listen", "127.0.0.1:8090"]
  settings.extend(flags)
  scenarios.run(program, settings: settings, scenario)
}
