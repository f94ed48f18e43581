// floodmap: reads the planner's files, runs the flood, and writes the maps and the report.
import cli
import cores
import file_changes
import io
import system
import ./atlas { Atlas }
import ./breach { Breach }
import ./face { Roughness }
import ./fates { Fates }
import ./flood { Flood }
import ./frame { Frame }
import ./land { Edge, Land }
import ./lookout
import ./mistake { Mistake }
import ./picture
import ./plan
import ./report
import ./river { Ms, River }
import ./site { Gap }
import ./solver { Sharing }
import ./units { Depth }
import ./walking { Kmh }
import ./watch { Thresholds, Watch }

// Spreads water from a broken embankment, and reports when each village and road goes under.
data Options {
  ground: cli.File,             // ground heights in metres, as an ESRI ASCII grid
  river: cli.File,              // the river's levels, as CSV with the columns hour, level
  places: cli.File,             // the places, as CSV with name, kind, x, y, and optionally people
  roads: cli.File,              // roads, as CSV with name, from, to, and optionally level, via
  breach: Gap,                  // the two ends of the gap in the embankment
  sill: Height,                 // the level of the gap's floor
  thickness: Thickness = 0.0,   // how much embankment the gap cuts through
  out: cli.File,                // the folder to write the maps to
  roughness: Roughness = 0.05,  // Manning's n, wherever no roughness map gives it
  roughness_map: cli.File?,     // Manning's n for each cell, as an ESRI ASCII grid
  open_edges: List<Edge>,       // let water run off this edge of the map
  hours: F64?,                  // stop after this long, and not at the river's last reading
  under: Threshold = 0.1,       // the depth at which a place has gone under
  impassable: Threshold = 0.3,  // the depth at which a road can't be used
  walk: Kmh?,                   // plan an evacuation, for people who walk at this speed
  together: Bool,               // with --walk, send a village to one shelter if any has room for it
} where walk is not none or not together, "--together needs --walk"

Options is cli.Cli {
  ground as "--ground FILE",
  river as "--river FILE",
  places as "--places FILE",
  roads as "--roads FILE",
  breach as "--breach X1,Y1,X2,Y2",
  sill as "--sill METRES",
  thickness as "--thickness METRES",
  out as "--out FOLDER",
  roughness as "--roughness N",
  roughness_map as "--roughness-map FILE",
  open_edges as "--open-edge",
  hours as "--hours N",
  under as "--under METRES",
  impassable as "--impassable METRES",
  walk as "--walk KMH",
  together as "--together"
}

type Height = F64 where units.level_of(it) is not none, "must be from -500 to 9000 m"
type Thickness = F64 where 0.0 <= it <= 10_000.0
type Threshold = F64 where 0.001 <= it <= 9000.0, "must be from 0.001 to 9000 m"

// The ways that a run can fail. Each one holds the message for the user.
type Failure = bad_input(Text) | write_failed(Text)

table Output  | file_name: Str {
  depth       | "depth.asc"
  arrival     | "arrival.asc"
  depth_map   | "depth.svg"
  arrival_map | "arrival.svg"
  villages    | "village-times.csv"
  roads       | "road-times.csv"
  plan        | "evacuation-plan.csv"
}

// All that the planner's files say.
data Scenario { frame: Frame, land: Land, breach: Breach, levels: River, map: Atlas }

// The files that have been read. Reading one adds it, so none can be left out when they're compared
// with the results' names.
type Inputs { paths: List<Path> = [] }

fn run(options: Options) {
  // A flood is never mapped unless it has been run, and its water then adds up.
  claim before Flood.check_ledger(_) { lookout.run returned _ }
  claim before io.save_with(_, _) { Flood.check_ledger returned _ }

  // No map is saved without its warnings, however the run ends.
  claim before io.save_with(_, _) {
    last report.warnings returned found and warn(found) returned _
  }

  // No file is saved while an old one is left, and those stay until the flood has been run.
  claim before io.save_with(_, _) {
    every output: Output { is_removed(path_of(options, output)) }
  }

  claim before file_changes.remove_file(path, _) {
    Flood.check_ledger returned _ and any output: Output { path == path_of(options, output) }
  }

  claim never uses files except [
    files.read,
    io.make_folders,
    io.save_with,
    io.sync_parent,
    file_changes.remove_file,
  ]

  // The report and the plan are made from a watch that has missed nothing.
  claim before Fates.new(map, flood, watch) { watch.is_of(map) and watch.is_true_to(flood.past) }
  claim before plan.make(map, flood, watch, _, _) {
    watch.is_of(map) and watch.is_true_to(flood.past)
  }

  // A road that isn't raised is exactly as deep as the deepest of its cells on the map.
  claim before Fates.new(map, flood, watch) {
    every number, road in map.roads {
      road.level is not none
        or (watch.histories.get(number) is some(history)
          and flood.is_deepest_in(history.deepest, road.cells))
    }
  }

  var inputs = Inputs {}
  Scenario { frame, land, breach, levels, map } = read_scenario(options, edit inputs)
  end = end_of(options.hours, levels)
  prepare_folder(options, inputs)

  (flood, watch) = run_flood(options, land, breach, levels, map, end)
  warn(report.warnings(flood, map))

  findings = write_up(options, map, flood, watch)
  {
    remove_old_results(options)
    save_results(options, frame, map, flood, findings)
    io.with_stdout(print => print(findings.report))
  } catch e {
    fail Failure.write_failed("{e}")
  }
}

fn run_flood(
  options: Options,
  take land: Land,
  take breach: Breach,
  take levels: River,
  map: Atlas,
  end: Ms,
) -> (Flood, Watch) {
  thresholds = Thresholds {
    under: depth_of(options.under),
    impassable: depth_of(options.impassable),
  }

  var watch = Watch(map, land, breach, thresholds)
  var flood = Flood(land, levels, breach, thresholds.under, Sharing { cores: cores.count() })
  lookout.run(edit flood, edit watch, end)
  flood.check_ledger()
  (flood, watch)
}

// What a flood comes to: the report to print, and the CSV files to save.
data Findings { fates: Fates, report: Text, sheets: List<(Output, Text)> }

fn write_up(options: Options, map: Atlas, flood: Flood, watch: Watch) -> Findings {
  proved require watch.is_of(map)

  fates = Fates(map, flood, watch)
  var text = "{report.water(flood)}\n{fates.tables()}"
  var sheets: List<(Output, Text)> = [
    (:villages, fates.villages_csv()),
    (:roads, fates.roads_csv()),
  ]
  if options.walk is some(speed) {
    parties = plan.make(map, flood, watch, speed, options.together)
    text.add("\n{plan.tables(parties, map, flood)}")
    sheets.push((:plan, plan.as_csv(parties, map)))
  }

  Findings { fates, report: text, sheets }
}

// The grids and the pictures can be large, so they're written a piece at a time.
fn save_results(options: Options, frame: Frame, map: Atlas, flood: Flood, findings: Findings) {
  io.save_with(path_of(options, :depth), add => report.write_depths(frame, flood, add))
  io.save_with(path_of(options, :arrival), add => report.write_arrivals(frame, flood, add))
  for (output, theme) in [(Output.depth_map, picture.Theme.depth), (:arrival_map, :arrival)] {
    io.save_with(path_of(options, output), add => {
      picture.draw(theme, frame, options.breach, flood, map, findings.fates, add)
    })
  }

  for (output, text) in findings.sheets { io.save_with(path_of(options, output), add => add(text)) }
}

fn path_of(options: Options, output: Output) -> Path { "{options.out.path()}/{output.file_name}" }

spec fn is_removed(path: Path) -> Bool {
  file_changes.remove_file(path) returned _
    or file_changes.remove_file(path) failed io.Error { reason: :missing, .. }
}

fn warn(warnings: [Text]) {
  claim io.print_error.calls.size == warnings.size

  for warning in warnings { io.print_error("floodmap: {warning}") }
}

fn read_scenario(options: Options, edit inputs: Inputs) -> Scenario {
  ground = inputs.read(options.ground, site.read_ground)
  roughness = if options.roughness_map is some(file) {
    some(inputs.read(file, text => site.read_roughness(text, ground.frame)))
  } else {
    none
  }

  sill = units.level_of(options.sill) else panic("a Height is a level")
  breach = site.place_breach(ground, options.breach, sill, options.thickness) catch e {
    fail Failure.bad_input(e.described("--breach"))
  }

  land = site.lay_out(
    ground,
    breach,
    options.open_edges,
    cell => roughness?.at(cell) else options.roughness,
  )
  levels = inputs.read(options.river, river.parse)
  places =
    inputs.read(options.places, text => atlas.read_places(text, ground, options.walk is not none))
  roads = inputs.read(options.roads, text => atlas.read_roads(text, places, ground.frame))
  Scenario { frame: ground.frame, land, breach, levels, map: Atlas { places, roads } }
}

fn Inputs.read<T: Owned>(edit self, file: cli.File, parse: fn(Str) -> T fails Mistake) -> T {
  @paths.push(file.path())
  text = io.read_text(file.path()) catch e { fail Failure.bad_input("{e}") }
  parse(text) catch e { fail Failure.bad_input(e.described(file.text())) }
}

fn depth_of(threshold: Threshold) -> Depth {
  units.level_of(threshold) else panic("a Threshold is a level")
}

fn end_of(hours: F64?, levels: River) -> Ms {
  wanted = hours else return levels.end()
  if river.ms_of(wanted) is some(end) and 0 < end <= levels.end() { return end }
  fail Failure.bad_input("--hours: must be more than 0, and no later than the river's last reading")
}

// A run can take minutes, so this finds out first whether its results will have somewhere to go.
fn prepare_folder(options: Options, inputs: Inputs) {
  {
    io.make_folders(options.out.path())
    for output in Output.all {
      path = path_of(options, output)
      if inputs.paths.any(input => io.is_same_file(path, input)) {
        fail Failure.bad_input("--out: its {output.file_name} is one of the inputs")
      }
    }
  } catch io.Error(e) {
    fail Failure.write_failed("{e}")
  }
}

// The saves can stop at any point, and what they leave mustn't be mixed with another flood's files.
fn remove_old_results(options: Options) {
  for output in Output.all {
    path = path_of(options, output)
    file_changes.remove_file(path) catch io.Error { reason: :missing, .. } {
      // A run that was killed may have removed it, and a power cut mustn't bring it back.
      io.sync_parent(path)
    }
  }
}

// Prints the message on standard error, with any control characters escaped, and returns the code.
fn report_error(exit_code: u8, message: Str) -> u8 {
  io.report(exit_code, "floodmap: {system.unquoted_line(message)}")
}

fn main() -> u8 {
  options = cli.read<Options>("floodmap", reject_repeats: true) catch e { return cli.report(e) }
  run(options) catch failure {
    return match failure {
      :bad_input(message) => report_error(2, message)
      :write_failed(message) => report_error(3, message)
    }
  }

  0
}
