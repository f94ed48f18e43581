// The command's tests are in end_to_end/, by topic. These helpers for them are here because they
// need main's private names.
import server/scenarios { read_file, write_file }

// Runs a scene on a simulated machine that has the program, and no files yet.
pub fn with_program(scene: fn()) { scenarios.run(main, autostart: false, scene) }

// The text of each of the seven files in the folder `out`, with the plan's last.
pub fn saved_results() -> List<Text?> {
  Output.all.map(output => read_file("out/{output.file_name}"))
}

pub fn write_old_results() {
  for output in Output.all { write_file("out/{output.file_name}", "old\n") }
}
