// Scenes for the leakage setting, and for the filters that it makes diverge.
import server/scenarios { wait }
import ./main
import ./run_settings { Settings }
import ./scenes {
  ann_with, blocks_where, echo_path_of, expect_results, file_names, finish_run, flagged_blocks,
  path_of, residual_of, run_body, start_run, strongest_lag_of, wait_for,
}
import ./signals { blocks_of, late_echo_of, one_tap, silence, usual }

with scenarios

// With a far end of 100, each step takes the coefficient half of the way to the echo.
const halfway = Settings { ..one_tap, double_talk_threshold: 1.0, regularization: 100 }

test "leakage fades the coefficients before each step is added" {
  scenarios.run(main.main, () => {
    ann = ann_with([100, 100, 100], [80, 80, 80])
    leaky = finish_run(ann, Settings { ..halfway, leakage: 0.25 })
    expect ann.get(leaky).json_at("settings.leakage") == "0.25"
    expect residual_of(ann, leaky) == [80, 40, 30]
    expect echo_path_of(ann, leaky) == ["0,0,0.525000"]

    for optional in [`"regularization": 100`, `"regularization": 100, "leakage": 0`] {
      plain = path_of(ann.post("/runs", run_body("far", "mic", "1", "1", "1", optional)))
      expect wait_for(ann, plain, "done").json_at("settings.leakage") == "0"
      expect residual_of(ann, plain) == [80, 40, 20]
      expect echo_path_of(ann, plain) == ["0,0,0.700000"]
    }
  })
}

test "the coefficients fade while both recordings are silent" {
  (leakage, last, row) = each((0.5, 70, "0,0,0.400000"), (0.0, 40, "0,0,0.600000"))
  scenarios.run(main.main, () => {
    ann = ann_with([100, 0, 0, 100], [80, 0, 0, 80])
    path = finish_run(ann, Settings { ..halfway, leakage })
    expect residual_of(ann, path) == [80, 0, 0, i16(last)]
    expect echo_path_of(ann, path) == [row]
  })
}

test "the echo path has faded after the last sample too" {
  scenarios.run(main.main, () => {
    ann = ann_with([100, 0, 0, 0, 0], [0, 0, 0, 60, 0])
    path = finish_run(ann, Settings { ..halfway, filter_length: 2, delay: 2, leakage: 0.5 })
    expect echo_path_of(ann, path) == ["0,2,0.000000", "1,3,0.100000"]
    expect strongest_lag_of(ann, path) == "3"
  })
}

test "the fading goes on through a long silence" {
  set_time_limit(120s)
  (leakage, row, lag) = each((0.000_01, "0,0,0.147153", "0"), (0.001, "0,0,0.000000", "null"))
  scenarios.run(main.main, () => {
    ann = ann_with([100] + silence(99_999), [80] + silence(99_999))
    path = finish_run(ann, Settings { ..halfway, leakage })
    expect echo_path_of(ann, path) == [row] and strongest_lag_of(ann, path) == lag
  })
}

test "nothing fades in a pause whose hiss is flagged, and a noise floor remedies that" {
  set_time_limit(120s)
  (noise_floor, flagged, row) = each((0, 390, "0,0,0.398981"), (1, 0, "0,0,0.147153"))
  scenarios.run(main.main, () => {
    hiss = List.filled_by(99_999, n => i16(if n % 2 == 0 { -1 } else { 1 }))
    ann = ann_with([100] + silence(99_999), [80] + hiss)
    path = finish_run(ann, Settings { ..halfway, noise_floor, leakage: 0.000_01 })
    expect ann.get(path).int_at("summary.blocks") == 391
    expect flagged_blocks(ann, path).size == flagged and echo_path_of(ann, path) == [row]
  })
}

test "leakage leaves some of a steady echo" {
  scenarios.run(main.main, () => {
    ann = ann_with(List.filled(1024, i16(1000)), List.filled(1024, i16(400)))
    path =
      finish_run(ann, Settings { ..halfway, step_size: 0.1, regularization: 1, leakage: 0.001 })
    expect residual_of(ann, path)[256..] == blocks_of([4, 4, 4])
    expect blocks_where(ann, path, "erle_db", "40.00") == [1, 2, 3]
    expect echo_path_of(ann, path) == ["0,0,0.396040"]
  })
}

test "the coefficients don't fade in a block with a talker, or in a silent one that's held" {
  scenarios.run(main.main, () => {
    // The coefficient settles at 0.4, where a step adds as much as fades.
    ann = ann_with(blocks_of([100, 100, 0]) + [100], blocks_of([80, 900, 0]) + [40])
    path = finish_run(ann, Settings { ..halfway, hangover_blocks: 1, leakage: 0.5 })
    expect flagged_blocks(ann, path) == [1, 2]
    expect residual_of(ann, path)[256..] == blocks_of([860, 0]) + [0]
    expect echo_path_of(ann, path) == ["0,0,0.200000"]
  })
}

// Over a steady far end, each sample multiplies the coefficient by about 1 - 0.5 - 1.9.
const unstable = Settings { ..usual, filter_length: 1, step_size: 1.9, leakage: 0.5 }

test "a run whose filter diverges fails at once, and has no results" {
  // The coefficient ends too large for an echo path, or would overflow a float.
  count = each(200, 3000)
  scenarios.run(main.main, () => {
    (far_end, microphone) = (List.filled(count, i16(1000)), List.filled(count, i16(400)))
    ann = ann_with(far_end, microphone)
    path = start_run(ann, unstable)
    wait(1s)
    expect ann.get(path).text_at("failure") == "diverged"
    for part in ["residual", "blocks.csv", "echo_path.csv"] {
      expect ann.get("{path}/{part}").text_at("error") == "not_done"
    }

    expect file_names().size == 2
    expect_results(ann, start_run(ann), far_end, microphone)
  })
}

test "a filter that has blown up is done, so long as its echo path can show it" {
  scenarios.run(main.main, () => {
    ann = ann_with(List.filled(80, i16(1000)), List.filled(80, i16(400)))
    path = start_run(ann, unstable)
    expect wait_for(ann, path, "done").json_at("summary.erle_db") == "-37.51"
    expect echo_path_of(ann, path)[0].starts_with("0,0,-155166499384.")
  })
}

test "a filter that grows and then fades again gives its results" {
  scenarios.run(main.main, () => {
    far_end = List.filled(600, i16(1000)) + silence(400) + [1000]
    microphone = late_echo_of(far_end, 0)
    ann = ann_with(far_end, microphone)
    expect_results(ann, start_run(ann, unstable), far_end, microphone, unstable)
  })
}
