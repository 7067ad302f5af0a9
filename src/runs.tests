import codec
import sha256
import server/scenarios { TestClient }
import ./main
import ./scenes {
  ann_with, echo_path_of, expect_results, file_of, finish_run, path_of, report_of, run_body,
  sign_up, start_run, upload, usual_json, wait_for,
}
import ./signals { one_tap, silence }

with scenarios

test "a run shows what it was asked to do, until it's deleted" {
  scenarios.run(main.main, () => {
    ann = ann_with([1, 2, 3], [1, 2])
    accepted = ann.post("/runs", run_body("far", "mic"))
    expect accepted.status() == 202 and accepted.text_at("status") == "pending"

    path = path_of(accepted)
    shown = ann.get(path)
    expect shown.text_at("far_end.name") == "far" and shown.int_at("microphone.sample_count") == 2
    expect shown.json_at("settings") == usual_json

    expect ann.delete(path).status() == 204
    expect ann.get(path).status() == 404 and ann.delete(path).status() == 404
  })
}

test "each optional setting may be at either end of its range" {
  optional = each(
    `"regularization":1,"noise_floor":0,"hangover_blocks":0,"delay":-1000000,"leakage":0`,
    `"regularization":32767,"noise_floor":32767,"hangover_blocks":10000,"delay":1000000,"leakage":0.999`,
  )

  scenarios.run(main.main, () => {
    ann = ann_with([1, 2, 3], [1, 2])
    path = path_of(ann.post("/runs", run_body("far", "mic", optional: optional)))
    expect wait_for(ann, path, "done").json_at("settings").ends_with(",{optional}}")
  })
}

test "recordings with different sample rates are refused" {
  scenarios.run(main.main, () => {
    ann = ann_with([1], [1])
    expect upload(ann, "wideband", file_of([1], rate: 16_000)).status() == 201
    for body in [run_body("far", "wideband"), run_body("wideband", "mic")] {
      reply = ann.post("/runs", body)
      expect reply.status() == 400 and reply.text_at("error") == "rate_mismatch"
    }

    expect ann.get("/runs").int_at("runs.size") == 0
  })
}

test "a setting that's out of range, or an unknown recording, is refused by name" {
  scenarios.run(main.main, () => {
    ann = ann_with([1], [1])
    refused: List<(Text, Text)> = [
      ("far_end", run_body("other", "mic")),
      ("microphone", run_body("far", "other")),
      ("filter_length", run_body("far", "mic", filter_length: "0")),
      ("filter_length", run_body("far", "mic", filter_length: "32769")),
      ("step_size", run_body("far", "mic", step_size: "0")),
      ("step_size", run_body("far", "mic", step_size: "2")),
      ("double_talk_threshold", run_body("far", "mic", threshold: "0")),
      ("double_talk_threshold", run_body("far", "mic", threshold: "1e999")),
      ("regularization", run_body("far", "mic", optional: `"regularization": 0`)),
      ("regularization", run_body("far", "mic", optional: `"regularization": 32768`)),
      ("regularization", run_body("far", "mic", optional: `"regularization": null`)),
      ("noise_floor", run_body("far", "mic", optional: `"noise_floor": -1`)),
      ("noise_floor", run_body("far", "mic", optional: `"noise_floor": 32768`)),
      ("hangover_blocks", run_body("far", "mic", optional: `"hangover_blocks": -1`)),
      ("hangover_blocks", run_body("far", "mic", optional: `"hangover_blocks": 10001`)),
      ("hangover_blocks", run_body("far", "mic", optional: `"hangover_blocks": 1.5`)),
      ("delay", run_body("far", "mic", optional: `"delay": 1000001`)),
      ("delay", run_body("far", "mic", optional: `"delay": -1000001`)),
      ("leakage", run_body("far", "mic", optional: `"leakage": -0.1`)),
      ("leakage", run_body("far", "mic", optional: `"leakage": 1`)),
      ("leakage", run_body("far", "mic", optional: `"leakage": "0.1"`)),
      ("leakage", run_body("far", "mic", optional: `"leakage": null`)),
    ]

    for (field, body) in refused {
      reply = ann.post("/runs", body)
      expect reply.status() == 400 and reply.text_at("field") == field
    }

    expect ann.get("/runs").int_at("runs.size") == 0
    expect sign_up("bo").post("/runs", run_body("far", "mic")).status() == 400
  })
}

test "runs are listed newest first, and a repeated request adds none" {
  scenarios.run(main.main, () => {
    ann = ann_with([1], [1])
    ids = ["a", "b", "a"].map(key => {
      ann.with_header("idempotency-key", key).post("/runs", run_body("far", "mic")).text_at("id")
    })

    listed = ann.get("/runs")
    expect listed.int_at("runs.size") == 2 and ids[0] == ids[2]
    expect listed.text_at("runs.0.id") == ids[1] and listed.text_at("runs.1.id") == ids[0]
  })
}

test "an idempotency key can't be used again for another run" {
  scenarios.run(main.main, () => {
    ann = ann_with([1], [1])
    keyed = ann.with_header("idempotency-key", "k")
    expect keyed.post("/runs", run_body("far", "mic")).status() == 202

    reply = keyed.post("/runs", run_body("far", "mic", filter_length: "16"))
    expect reply.status() == 409 and reply.text_at("error") == "key_reused"
    expect ann.get("/runs").int_at("runs.size") == 1
  })
}

test "a misspelled setting is refused by name" {
  scenarios.run(main.main, () => {
    ann = ann_with([1], [1])
    reply = ann.post("/runs", run_body("far", "mic", optional: `"hangover": 16`))
    expect reply.status() == 400 and reply.text_at("error") == "unknown_name"
    expect reply.text_at("field") == "hangover"
    expect ann.get("/runs").int_at("runs.size") == 0
  })
}

test "of several faults in a request for a run, the first is named" {
  scenarios.run(main.main, () => {
    ann = ann_with([1], [1])
    expect ann.post("/runs", `{}`).text_at("field") == "far_end"
    twice_wrong = run_body("far", "mic", step_size: "2", optional: `"hangover": 16`)
    expect ann.post("/runs", twice_wrong).text_at("field") == "step_size"
  })
}

fn paths_in(page: scenarios.Reply) -> List<Text> {
  List.filled_by(page.int_at("runs.size"), i => "/runs/{page.text_at("runs.{i}.id")}")
}

test "a page has 50 runs, or a limit of 1 to 200" {
  set_time_limit(120s)
  scenarios.run(main.main, () => {
    ann = ann_with([1], [1])
    newest_first = List.filled_by(51, _ => start_run(ann)).reversed()

    first = ann.get("/runs")
    expect paths_in(first) == newest_first[..50]
    second = ann.get("/runs?from={first.text_at("next")}")
    expect paths_in(second) == newest_first[50..] and second.json_at("next") == "null"
    expect paths_in(ann.get("/runs?limit=200")) == newest_first

    for route in ["/runs", "/recordings"] {
      for limit in [0, 201] {
        reply = ann.get("{route}?limit={limit}")
        expect reply.status() == 400 and reply.text_at("field") == "limit"
      }
    }
  })
}

fn steady_file(level: i16) -> List<u8> { file_of(List.filled(600, level), rate: 44_100) }

// Gives the scene Ann, and the path of her run over a steady echo, which is done.
fn with_steady_run(scene: fn(TestClient, Str)) {
  scenarios.run(main.main, () => {
    ann = sign_up("ann")
    expect upload(ann, "far", steady_file(1000)).status() == 201
    expect upload(ann, "mic", steady_file(400)).status() == 201
    scene(ann, finish_run(ann, one_tap))
  })
}

test "a run's residual and report are at its recordings' rate" {
  with_steady_run((ann, path) => {
    expect ann.get("{path}/residual").bytes() == file_of([400] + silence(599), rate: 44_100)
    expect ann.get(path).json_at("summary.erle_db") == "27.78"
    expect echo_path_of(ann, path) == ["0,0,0.400000"]
    expect report_of(ann, path) == [
      "0,0,256,0.000000,40960000,160000,24.08,false,false",
      "1,256,256,0.005805,40960000,0,76.12,false,false",
      "2,512,88,0.011610,14080000,0,71.49,false,false",
    ]
  })
}

test "a run's downloads are attachments, named after its microphone recording and its id" {
  with_steady_run((ann, path) => {
    id = ann.get(path).text_at("id")
    names: List<(Text, Text)> = [
      ("residual", "mic-residual-{id}.ecb"),
      ("blocks.csv", "mic-blocks-{id}.csv"),
      ("echo_path.csv", "mic-echo-path-{id}.csv"),
    ]

    for (part, name) in names {
      expect ann.get("{path}/{part}").header("content-disposition")
        == "attachment; filename=\"{name}\"; filename*=UTF-8''{name}"
    }

    expect ann.get("{path}/residual").header("content-type") == "application/octet-stream"
  })
}

test "a run that's done stays the same when its recordings are deleted or replaced" {
  with_steady_run((ann, path) => {
    parts = ["", "/residual", "/blocks.csv", "/echo_path.csv"]
    before = parts.map(part => ann.get("{path}{part}").bytes())

    for name in ["far", "mic"] { expect ann.delete("/recordings/{name}").status() == 204 }
    expect upload(ann, "mic", file_of([1], rate: 8000)).status() == 201

    expect parts.map(part => ann.get("{path}{part}").bytes()) == before
    expect ann.get(path).text_at("microphone.sha256") == codec.hex(sha256.sha256(steady_file(400)))
  })
}

test "any name of a recording can be in a download's name" {
  scenarios.run(main.main, () => {
    ann = sign_up("ann")
    expect upload(ann, "%0D%0A", file_of([1])).status() == 400
    expect upload(ann, "%22%3B%C3%A9", file_of([1])).status() == 201
    name = `\";é`
    path = start_run(ann, far_end: name, microphone: name)
    expect_results(ann, path, [1], [1])
    expect ann.get("{path}/blocks.csv").status() == 200
  })
}
