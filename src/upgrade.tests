// Starts the server on data from before runs had optional settings or an echo path.
//
// old_data/ is the data folder that that server left in a scene, without the zeros that it sets
// aside for later writes. Ann has two runs of `scenes.usual` over the same three blocks, with a
// talker in the second. One is done, and the server was killed while the other was pending.
import codec
import sha256
import server/scenarios { TestClient }
import ./main
import ./scenes { echo_path_of, log_in, usual_json, wait_for }

with scenarios

const old_data = embed "old_data/"
const done_run = "/runs/0668a13e09ec485ca51b5de43f4204fc"
const pending_run = "/runs/0668a13e0b2c98bd02edb26fbf48d314"

fn with_old_data(scene: fn(TestClient)) {
  paths = old_data.map(((name, _)) => "data/{name}")
  var files = List<(Str, [u8])>()
  for i, (_, contents) in old_data { files.push((paths[i], contents)) }
  scenarios.run(main.main, files: files, () => scene(log_in("ann")))
}

// Expects what the old server gave for these recordings.
fn expect_old_results(client: TestClient, path: Str) {
  shown = wait_for(client, path, "done")
  expect shown.json_at("settings") == usual_json
  expect shown.int_at("summary.blocks") == 3 and shown.int_at("summary.double_talk_blocks") == 1
  expect shown.json_at("summary.erle_db") == "18.47"

  expect codec.hex(sha256.sha256(client.get("{path}/residual").bytes()))
    == "a17b78f4bede4ea82b36ac2279becb1fea5bdf319cf42c23caf285f8ab90abf6"
  expect client.get("{path}/blocks.csv").body.lines()[1..] == [
    "0,0,256,0.000000,621602243,11630522,17.28,false,false",
    "1,256,256,0.032000,13025663898,12398185453,0.21,true,false",
    "2,512,88,0.064000,196922667,34,67.63,false,false",
  ]
}

test "a run that the old server finished keeps its results, and has no echo path" {
  with_old_data(ann => {
    expect_old_results(ann, done_run)
    expect ann.get(done_run).json_at("summary.strongest_lag") == "null"
    reply = ann.get("{done_run}/echo_path.csv")
    expect reply.status() == 409 and reply.text_at("error") == "no_echo_path"
    expect ann.delete(done_run).status() == 204
  })
}

test "a run that the old server left pending gets the same results, and an echo path" {
  with_old_data(ann => {
    expect_old_results(ann, pending_run)
    rows = echo_path_of(ann, pending_run)
    expect rows.size == 8 and rows[2].starts_with("2,2,0.2") and rows[5].starts_with("5,5,-0.12")
    expect ann.get(pending_run).int_at("summary.strongest_lag") == 2
  })
}
