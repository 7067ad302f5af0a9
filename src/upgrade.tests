// Starts the server on data from earlier releases.
//
// Each folder is the one that its server left in a scene, without the zeros that it sets aside for
// later writes. Ann has two runs with the same settings and recordings. One is done, and the server
// was killed while the other was pending. Her password works only in a scene.
import codec
import sha256
import server/scenarios { TestClient }
import ./benches { flip_bit }
import ./main
import ./scenes { echo_path_of, file_of, log_in, report_of, upload, usual_json, wait_for }

with scenarios

fn with_data(folder: [(Str, [u8])], settings: [Str] = [], scene: fn(TestClient)) {
  paths = folder.map(((name, _)) => "data/{name}")
  var files = List<(Str, [u8])>()
  for i, (_, contents) in folder { files.push((paths[i], contents)) }
  scenarios.run(main.main, settings: settings, files: files, () => scene(log_in("ann")))
}

// This is from before runs had optional settings or an echo path. Its runs are of `signals.usual`.
const data_before_echo_paths = embed "data_before_echo_paths/"
const done_run = "/runs/0668a13e09ec485ca51b5de43f4204fc"
const pending_run = "/runs/0668a13e0b2c98bd02edb26fbf48d314"

// Expects what that release gave for these recordings.
fn expect_results_before_echo_paths(client: TestClient, path: Str) {
  shown = wait_for(client, path, "done")
  expect shown.json_at("settings") == usual_json
  expect shown.int_at("summary.blocks") == 3 and shown.int_at("summary.double_talk_blocks") == 1
  expect shown.json_at("summary.erle_db") == "18.47"

  expect codec.hex(sha256.sha256(client.get("{path}/residual").bytes()))
    == "a17b78f4bede4ea82b36ac2279becb1fea5bdf319cf42c23caf285f8ab90abf6"
  expect report_of(client, path) == [
    "0,0,256,0.000000,621602243,11630522,17.28,false,false",
    "1,256,256,0.032000,13025663898,12398185453,0.21,true,false",
    "2,512,88,0.064000,196922667,34,67.63,false,false",
  ]
}

test "a run that was done before echo paths keeps its results, and has no echo path" {
  with_data(data_before_echo_paths, ann => {
    expect_results_before_echo_paths(ann, done_run)
    expect ann.get(done_run).json_at("summary.strongest_lag") == "null"
    reply = ann.get("{done_run}/echo_path.csv")
    expect reply.status() == 409 and reply.text_at("error") == "no_echo_path"
    expect ann.delete(done_run).status() == 204
  })
}

test "a run that was pending before echo paths gets the same results, and an echo path" {
  with_data(data_before_echo_paths, ann => {
    expect_results_before_echo_paths(ann, pending_run)
    rows = echo_path_of(ann, pending_run)
    expect rows.size == 8 and rows[2].starts_with("2,2,0.2") and rows[5].starts_with("5,5,-0.12")
    expect ann.get(pending_run).int_at("summary.strongest_lag") == 2
  })
}

test "a run that was pending before echo paths fails if there's no room for its echo path" {
  // That's just enough for the two recordings, and both runs' residuals and reports.
  with_data(data_before_echo_paths, ["QUOTA_BYTES={4 * 1212 + 2 * 47}"], ann => {
    expect wait_for(ann, pending_run, "failed").text_at("failure") == "over_quota"
    expect_results_before_echo_paths(ann, done_run)
  })
}

const data_before_leakage = embed "data_before_leakage/"

test "runs from before leakage have the results that they had then, whether done or pending" {
  path = each(done_run, "/runs/0668a13e0b53a8c8811620b7fbf858a2")
  with_data(data_before_leakage, ann => {
    shown = wait_for(ann, path, "done")
    expect shown.json_at("settings")
      == `{"filter_length":8,"step_size":0.5,"double_talk_threshold":0.5,`
        + `"regularization":300,"noise_floor":60,"hangover_blocks":1,"delay":1,"leakage":0}`
    expect shown.json_at("summary")
      == `{"blocks":4,"double_talk_blocks":2,"erle_db":21.51,"strongest_lag":2}`

    expect codec.hex(sha256.sha256(ann.get("{path}/residual").bytes()))
      == "1baf3b42d899665ed3c4e54cc7c863babcd72b46c41167a707f3646ffe0a5043"
    expect report_of(ann, path) == [
      "0,0,256,0.000000,621602243,7172051,19.38,false,false",
      "1,256,256,0.032000,13025663898,12398077966,0.21,true,false",
      "2,512,256,0.064000,654221846,107,67.86,true,true",
      "3,768,132,0.096000,393019789,50,68.95,false,false",
    ]
    expect echo_path_of(ann, path) == [
      "0,1,0.000007", "1,2,0.249971", "2,3,0.000005", "3,4,-0.000031", "4,5,-0.124961",
      "5,6,-0.000022", "6,7,0.000031", "7,8,0.000001",
    ]
  })
}

// This is from the release that saved `is_damaged` in every Recording. A bit of "far" is flipped,
// and it's marked as damaged, since an upload that would have mended it was over the quota.
const data_with_is_damaged = embed "data_with_is_damaged/"

fn restore_damaged_copy() { flip_bit("data/blobs/777d3eba52a9c47f0d934216e4de6c02", 14) }

test "a recording that was saved with is_damaged is mended when it's sent again" {
  with_data(data_with_is_damaged, ann => {
    file = file_of([100, 100, 100])
    expect ann.get("/recordings/far").status() == 503
    expect upload(ann, "far", file).status() == 200 and ann.get("/recordings/far").bytes() == file
    expect ann.get("/recordings/mic").bytes() == file_of([80, 80, 80])
  })
}

test "a recording that was saved with is_damaged, and then restored, needs no second copy" {
  with_data(data_with_is_damaged, ["QUOTA_BYTES=40"], ann => {
    restore_damaged_copy()
    expect upload(ann, "far", file_of([100, 100, 100])).status() == 200
  })
}

test "runs that were saved with is_damaged have the same results, whether done or pending" {
  path = each("/runs/0668a13e09f41811274708e4e1afe96a", "/runs/0668a13e0ae648b3a3bc574f9fc825ba")
  with_data(data_with_is_damaged, ann => {
    restore_damaged_copy()
    expect wait_for(ann, path, "done").json_at("summary")
      == `{"blocks":1,"double_talk_blocks":0,"erle_db":3.34,"strongest_lag":0}`
    expect ann.get("{path}/residual").bytes() == file_of([80, 40, 30])
    expect report_of(ann, path) == ["0,0,3,0.000000,19200,8900,3.34,false,false"]
    expect echo_path_of(ann, path) == ["0,0,0.525000"]
  })
}
