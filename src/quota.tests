// Scenes in which a run's results don't fit the quota. slow_uploads.tests has those with an upload
// under way.
import server/scenarios { wait }
import ./main
import ./run_settings { Settings }
import ./scenes { ann_with, expect_results, file_names, finish_run, start_run, wait_for }
import ./signals { noise, silence, usual }

with scenarios

test "a run whose results don't fit the quota fails, and works once there's room" {
  scenarios.run(main.main, settings: ["QUOTA_BYTES=7000"], () => {
    (far_end, microphone) = (noise(1000, 10_000), noise(1000, 1000))
    ann = ann_with(far_end, microphone)
    first = finish_run(ann)

    second = start_run(ann)
    expect wait_for(ann, second, "failed").text_at("failure") == "over_quota"
    expect ann.get("{second}/residual").status() == 409
    expect ann.get("{second}/blocks.csv").status() == 409
    expect ann.get("{second}/echo_path.csv").text_at("error") == "not_done"
    wait(2m)
    expect file_names().size == 5  // The two recordings, and the first run's results.

    expect ann.delete(first).status() == 204
    expect_results(ann, start_run(ann), far_end, microphone)
  })
}

test "a run fails if there's room for all but its echo path" {
  // A tap of 0 takes a byte. So the results are more than the room that's left, then more than the
  // whole quota, and then the echo path alone is.
  filter_length = each(3500, 6000, 32_768)
  scenarios.run(main.main, settings: ["QUOTA_BYTES=7000"], () => {
    ann = ann_with([], silence(1000))
    path = start_run(ann, Settings { ..usual, filter_length })
    expect wait_for(ann, path, "failed").text_at("failure") == "over_quota"
    wait(2m)
    expect file_names().size == 2
    expect_results(ann, start_run(ann), [], silence(1000))
  })
}
