import server/scenarios
import ./main
import ./scenes { ann_with, file_of, run_body, sign_up, upload, usual_json, wait_for }

with scenarios

test "a run shows what it was asked to do, until it's deleted" {
  scenarios.run(main.main, () => {
    ann = ann_with([1, 2, 3], [1, 2])
    accepted = ann.post("/runs", run_body("far", "mic"))
    expect accepted.status() == 202 and accepted.text_at("status") == "pending"

    path = "/runs/{accepted.text_at("id")}"
    shown = ann.get(path)
    expect shown.text_at("far_end.name") == "far" and shown.int_at("microphone.sample_count") == 2
    expect shown.json_at("settings") == usual_json

    expect ann.delete(path).status() == 204
    expect ann.get(path).status() == 404 and ann.delete(path).status() == 404
  })
}

test "each optional setting may be at either end of its range" {
  optional = each(
    `"regularization":1,"noise_floor":0,"hangover_blocks":0,"delay":-1000000,"leakage":0`,
    `"regularization":32767,"noise_floor":32767,"hangover_blocks":10000,"delay":1000000,"leakage":0.999`,
  )

  scenarios.run(main.main, () => {
    ann = ann_with([1, 2, 3], [1, 2])
    path = "/runs/{ann.post("/runs", run_body("far", "mic", optional: optional)).text_at("id")}"
    expect wait_for(ann, path, "done").json_at("settings").ends_with(",{optional}}")
  })
}

test "recordings with different sample rates are refused" {
  scenarios.run(main.main, () => {
    ann = ann_with([1], [1])
    expect upload(ann, "wideband", file_of([1], rate: 16_000)).status() == 201
    for body in [run_body("far", "wideband"), run_body("wideband", "mic")] {
      reply = ann.post("/runs", body)
      expect reply.status() == 400 and reply.text_at("error") == "rate_mismatch"
    }

    expect ann.get("/runs").int_at("runs.size") == 0
  })
}

test "a setting that's out of range, or an unknown recording, is refused by name" {
  scenarios.run(main.main, () => {
    ann = ann_with([1], [1])
    refused: List<(Text, Text)> = [
      ("far_end", run_body("other", "mic")),
      ("microphone", run_body("far", "other")),
      ("filter_length", run_body("far", "mic", filter_length: "0")),
      ("filter_length", run_body("far", "mic", filter_length: "32769")),
      ("step_size", run_body("far", "mic", step_size: "0")),
      ("step_size", run_body("far", "mic", step_size: "2")),
      ("double_talk_threshold", run_body("far", "mic", threshold: "0")),
      ("double_talk_threshold", run_body("far", "mic", threshold: "1e999")),
      ("regularization", run_body("far", "mic", optional: `"regularization": 0`)),
      ("regularization", run_body("far", "mic", optional: `"regularization": 32768`)),
      ("regularization", run_body("far", "mic", optional: `"regularization": null`)),
      ("noise_floor", run_body("far", "mic", optional: `"noise_floor": -1`)),
      ("noise_floor", run_body("far", "mic", optional: `"noise_floor": 32768`)),
      ("hangover_blocks", run_body("far", "mic", optional: `"hangover_blocks": -1`)),
      ("hangover_blocks", run_body("far", "mic", optional: `"hangover_blocks": 10001`)),
      ("hangover_blocks", run_body("far", "mic", optional: `"hangover_blocks": 1.5`)),
      ("delay", run_body("far", "mic", optional: `"delay": 1000001`)),
      ("delay", run_body("far", "mic", optional: `"delay": -1000001`)),
      ("leakage", run_body("far", "mic", optional: `"leakage": -0.1`)),
      ("leakage", run_body("far", "mic", optional: `"leakage": 1`)),
      ("leakage", run_body("far", "mic", optional: `"leakage": "0.1"`)),
      ("leakage", run_body("far", "mic", optional: `"leakage": null`)),
    ]

    for (field, body) in refused {
      reply = ann.post("/runs", body)
      expect reply.status() == 400 and reply.text_at("field") == field
    }

    expect ann.get("/runs").int_at("runs.size") == 0
    expect sign_up("bo").post("/runs", run_body("far", "mic")).status() == 400
  })
}

test "runs are listed newest first, and a repeated request adds none" {
  scenarios.run(main.main, () => {
    ann = ann_with([1], [1])
    ids = ["a", "b", "a"].map(key => {
      ann.with_header("idempotency-key", key).post("/runs", run_body("far", "mic")).text_at("id")
    })

    listed = ann.get("/runs")
    expect listed.int_at("runs.size") == 2 and ids[0] == ids[2]
    expect listed.text_at("runs.0.id") == ids[1] and listed.text_at("runs.1.id") == ids[0]
  })
}
