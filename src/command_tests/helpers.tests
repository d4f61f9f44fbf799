// What the tests in this folder share. They run the real main on a simulated machine.
import server/scenarios { CommandResult }
import ../main

// Files of readings. `studio` is the one in README.md, and `hall` is at 3, 5, 10 and 20 feet.
pub table Sample | contents: Str {
  studio         | "iso 100\npower 1/4\n1 22\n1.5 16\n2 11\n3 8\n3.5 8\n5 5.6\n"
  hall           | "power 1/2\n0.9144 16\n1.524 8\n3.048 8\n6.096 4\n"
  iso_only       | "1 8\n2 6\nISO,200 # metered\n3 6\n4 4\n"
  no_settings    | "# metres, f-number\n1 16\n2 8\n\n3 8\n4 8\n6 4"
}

// Runs `scene` on a machine that has the tool, and a file that's named after each sample.
pub fn with_tool(samples: [Sample] = [], scene: fn()) {
  files = samples.map(sample => (sample.name, sample.contents.bytes))
  scenarios.run(main.main, autostart: false, files: files, scene)
}

pub fn answered(text: Str) -> CommandResult { CommandResult { stdout: "{text}\n" } }

pub fn stopped(exit_code: u8, message: Str) -> CommandResult {
  CommandResult { exit_code, stderr: "flashmeter: {message}\n" }
}

pub fn distance_outside(distance: Str, range: Str) -> CommandResult {
  stopped(1, "distance {distance} is outside the measured range, {range}")
}

pub fn aperture_outside(aperture: Str, range: Str) -> CommandResult {
  stopped(1, "f/{aperture} is outside the measured range, {range}")
}

pub fn flat(aperture: Str, ends: Str) -> CommandResult {
  stopped(1, "f/{aperture} has no single distance: the curve is flat from {ends}")
}
