// Runs the real main on a simulated machine, and makes up classes for it.
import tasks
import server/scenarios { HostProcess, main_host }
import ./main

pub fn with_tool(scene: fn()) { scenarios.run(main.main, autostart: false, scene) }

// Gives the program more input, and lets it do all that it can with that.
pub fn send(process: HostProcess, input: [u8]) {
  process.type_bytes(input)
  _ = tasks.sleep(1s)
}

pub fn remove_file(name: Str) {
  main_host().edit_disk(disk => { _ = disk.files.swap_remove(name) })
}

// Arguments for three options: the default limits, narrow ones, and one that soon gives up.
pub const limits: List<Text> = ["", "--finest 10 --coarsest 25 --batch 3", "--max-counts 120"]

// A drawn class is made of runs of one answer, since those are what give a voter away, and what let
// one option overtake another.
pub data Run<shortest, longest> { choice: Choice, length: Between<shortest, longest> }

pub type Between<low, high> = Size where low <= it <= high

// Six choices divide evenly among two options or three.
pub type Choice = Size where it < 6

pub fn answers_in<shortest, longest>(
  runs: [Run<shortest, longest>],
  option_count: Size,
) -> List<Size> {
  runs.flat_map(run => List.filled(run.length, run.choice % option_count))
}
