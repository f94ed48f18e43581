// The folder of results: it never mixes two floods, and nothing else in it is lost.
import io
import server/scenarios { CommandResult, main_host, read_file, run_command, write_file }
import ../main { saved_results, with_program, write_old_results }
import ./districts { basin, field, low_shelter }
import ./harness { District, Names, expect_refusal, grid }

test "an input is never overwritten" with scenarios {
  with_program(() => {
    write_file("depth.asc", basin.ground)
    result = basin.run(names: Names { ground: "depth.asc", out: "." })
    expect_refusal(result, "--out: its depth.asc is one of the inputs")
    expect read_file("depth.asc") == basin.ground
  })
}

test "each of the five inputs is refused if it has a result's name, and is left as it was"
    with scenarios {
  with_program(() => {
    path = "out/arrival.asc"
    roughness = grid("0.05 0.05 0.05 0.05 0.05 0.05\n".repeat(3))
    cases: List<(Text, Text)> = [
      (field.ground, field.arguments(names: Names { ground: path })),
      (field.river, field.arguments(names: Names { river: path })),
      (field.places, field.arguments(names: Names { places: path })),
      (field.roads, field.arguments(names: Names { roads: path })),
      (roughness, field.arguments("--roughness-map {path}")),
    ]
    field.write_files()
    for (input, arguments) in cases {
      write_file(path, input)
      expect_refusal(run_command(arguments), "--out: its arrival.asc is one of the inputs")
      expect read_file(path) == input
    }
  })
}

test "an input that has the plan's name isn't removed, even without --walk" with scenarios {
  with_program(() => {
    write_file("out/evacuation-plan.csv", basin.roads)
    expect_refusal(
      basin.run(names: Names { roads: "out/evacuation-plan.csv" }),
      "--out: its evacuation-plan.csv is one of the inputs",
    )
    expect read_file("out/evacuation-plan.csv") == basin.roads
  })
}

test "a folder that can't be made is an error" with scenarios {
  with_program(() => {
    expect basin.run(names: Names { out: "river.csv" })
      == CommandResult { exit_code: 3, stderr: "floodmap: \"river.csv\": it isn't a folder\n" }
  })
}

test "a run that's refused leaves the old results" with scenarios {
  with_program(() => {
    write_old_results()
    expect basin.run("{each("--hours 7", "--roughness-map out/depth.asc")}").exit_code == 2
    expect saved_results().all(text => text == "old\n")
  })
}

test "a run that fails after it has saved a map still gives its warnings" with scenarios {
  with_program(() => {
    district = District { ..basin, sill: "3" }
    district.write_files()
    main_host().edit_disk(disk => { disk.free_bytes = 1000 })
    result = run_command(district.arguments())
    expect result.exit_code == 3 and read_file("out/depth.asc") is not none
    expect result.stderr.contains("no water got past the breach")
  })
}

test "nothing is saved if a folder has the name of a result, and the folder stays" with scenarios {
  with_program(() => {
    write_old_results()
    main_host().run_function(() => io.remove("out/depth.svg"))
    write_file("out/depth.svg/keep", "old\n")
    expect low_shelter.run() == CommandResult {
      exit_code: 3,
      stderr: "floodmap: the shelter School goes under at 0:01\n"
        + "floodmap: \"out/depth.svg\": it's a folder\n",
    }

    expect saved_results().all(text => text is none or text == "old\n")
    expect read_file("out/depth.svg/keep") == "old\n"
  })
}

test "nothing is saved if an empty folder has the name of a result, and it stays" with scenarios {
  with_program(() => {
    main_host().run_function(() => io.make_folders("out/road-times.csv"))
    expect basin.run().exit_code == 3
    expect main_host().run_function(() => io.list_names("out")) == ["road-times.csv"]
  })
}

test "the folder never has results of two runs, whatever fails and whenever" with scenarios {
  set_time_limit(120s)
  with_program(() => {
    places = "name,kind,x,y,people\nHome,village,250,50,9\nSchool,shelter,150,50,\n"
    district = District { ..low_shelter, places }
    district.write_files()
    arguments = district.arguments("--hours 0.05 {each("", "--walk 3")}")
    expect run_command(arguments).exit_code == 0
    new_results = saved_results()
    write_old_results()
    write_file("out/depth.prj", "mine")

    // A run that was killed may have removed a file, which a power cut could still bring back.
    if each(false, true) {
      main_host().run_function(() => io.remove("out/road-times.csv", durable: false))
    }

    result = simulate(() => run_command(arguments))
    left = saved_results()
    expect left.all(text => text is none or text == "old\n")
      or every i in 0..left.size { left[i] is none or left[i] == new_results[i] }
    if result.exit_code == 0 { expect left == new_results }
    expect read_file("out/depth.prj") == "mine"
  })
}
