// Scenes for the settings that suit real rooms, with results that were worked out by hand.
import server/scenarios
import ./main
import ./run_settings { Settings }
import ./scenes {
  ann_with, blocks_where, echo_path_of, finish_run, flagged_blocks, residual_of, strongest_lag_of,
}
import ./signals { blocks_of, late_echo_of, noise, one_tap, silence }

with scenarios

test "regularization makes the steps smaller" {
  scenarios.run(main.main, () => {
    ann = ann_with([100, 100, 100], [80, 80, 80])
    settings = Settings { ..one_tap, double_talk_threshold: 1.0 }

    regularized = finish_run(ann, Settings { ..settings, regularization: 100 })
    expect ann.get(regularized).int_at("settings.regularization") == 100
    expect residual_of(ann, regularized) == [80, 40, 20]
    expect echo_path_of(ann, regularized) == ["0,0,0.700000"]
    expect strongest_lag_of(ann, regularized) == "0"

    plain = finish_run(ann, settings)
    expect residual_of(ann, plain) == [80, 0, 0]
    expect echo_path_of(ann, plain) == ["0,0,0.800000"]
  })
}

test "hiss up to the noise floor isn't a talker, and isn't silence" {
  scenarios.run(main.main, () => {
    ann = ann_with(blocks_of([0, 0, 0]), blocks_of([60, -61, 0]))

    floored = finish_run(ann, Settings { ..one_tap, noise_floor: 60 })
    expect flagged_blocks(ann, floored) == [1]
    expect blocks_where(ann, floored, "erle_db", "0.00") == [0, 1]
    expect blocks_where(ann, floored, "erle_db", "undefined") == [2]

    plain = finish_run(ann, one_tap)
    expect flagged_blocks(ann, plain) == [0, 1]
    for path in [floored, plain] {
      expect echo_path_of(ann, path) == ["0,0,0.000000"] and strongest_lag_of(ann, path) == "null"
    }
  })
}

test "each detection holds the blocks after it, even a silent one" {
  scenarios.run(main.main, () => {
    microphone = blocks_of([900, 400, 900, 0, 400, 400])
    ann = ann_with(List.filled(6 * 256, i16(1000)), microphone)
    path = finish_run(ann, Settings { ..one_tap, hangover_blocks: 2 })

    expect flagged_blocks(ann, path) == [0, 1, 2, 3, 4]
    expect blocks_where(ann, path, "held", "true") == [1, 3, 4]
    expect blocks_where(ann, path, "erle_db", "undefined") == [3]
    expect residual_of(ann, path) == microphone[..1281] + silence(255)

    // The ERLE is block 5's alone, which is 10·log10(256).
    expect ann.get(path).int_at("summary.double_talk_blocks") == 5
    expect ann.get(path).json_at("summary.erle_db") == "24.08"
  })
}

test "a hangover carries on from one stretch to the next" {
  set_time_limit(120s)
  (hangover_blocks, last_held, row) = each((10, 265, "0,0,0.200000"), (10_000, 299, "0,0,0.400000"))
  scenarios.run(main.main, () => {
    levels = List.filled(255, i16(400)) + [900] + List.filled(44, i16(200))
    ann = ann_with(List.filled(300 * 256, i16(1000)), blocks_of(levels))
    path = finish_run(ann, Settings { ..one_tap, hangover_blocks })

    expect flagged_blocks(ann, path) == List.filled_by(last_held - 254, i => 255 + i)
    expect residual_of(ann, path)[256 * 256..(last_held + 1) * 256].all(sample => sample == -200)
    expect echo_path_of(ann, path) == [row]
  })
}

// 1,000 samples, all 0 but one.
fn click(at: Size, level: i16) -> List<i16> { silence(at) + [level] + silence(999 - at) }

test "a late echo is taken for a talker, unless the delay brings it within the filter's reach" {
  scenarios.run(main.main, () => {
    ann = ann_with(click(0, 1000), click(600, 400))
    settings = Settings { ..one_tap, filter_length: 4 }
    for delay in [0, 1_000_000, -1_000_000] {
      missed = finish_run(ann, Settings { ..settings, delay })
      expect flagged_blocks(ann, missed) == [2] and strongest_lag_of(ann, missed) == "null"
    }

    reached = finish_run(ann, Settings { ..settings, delay: 598 })
    expect flagged_blocks(ann, reached) == [] and strongest_lag_of(ann, reached) == "600"
    expect echo_path_of(ann, reached)
      == ["0,598,0.000000", "1,599,0.000000", "2,600,0.399998", "3,601,0.000000"]
  })
}

test "a negative delay uses the far end from before the microphone's start and after its end" {
  scenarios.run(main.main, () => {
    ann = ann_with([1000, 0, 0, 0, 2000], [-300, 0, 800])
    path = finish_run(ann, Settings { ..one_tap, filter_length: 3, delay: -2 })
    expect flagged_blocks(ann, path) == []
    expect residual_of(ann, path) == [-300, 0, 800]
    expect echo_path_of(ann, path) == ["0,-2,0.400000", "1,-1,0.000000", "2,0,-0.299999"]
    expect strongest_lag_of(ann, path) == "-2"
  })
}

test "of two lags that are as strong, the summary has the lower" {
  scenarios.run(main.main, () => {
    ann = ann_with([1000, 0], [-300, 300])
    path = finish_run(ann, Settings { ..one_tap, filter_length: 2 })
    expect echo_path_of(ann, path) == ["0,0,-0.299999", "1,1,0.299999"]
    expect strongest_lag_of(ann, path) == "0"
  })
}

test "a long filter finds the delay that lets a short one remove the echo" {
  set_time_limit(120s)
  scenarios.run(main.main, () => {
    far_end = noise(2048, 10_000)
    ann = ann_with(far_end, late_echo_of(far_end, 400))
    search = finish_run(ann, Settings { ..one_tap, filter_length: 512 })
    delay = ann.get(search).int_at("summary.strongest_lag") - 2

    short = finish_run(ann, Settings { ..one_tap, filter_length: 8, delay })
    expect strongest_lag_of(ann, short) == "400"
    expect residual_of(ann, short)[1024..].all(sample => -2 <= sample <= 2)
  })
}
