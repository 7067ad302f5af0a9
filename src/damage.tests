// Scenes in which a stored recording is damaged, and its engineer sends it again.
import server/scenarios { TestClient, kill, read_file_bytes, start, write_file }
import ./main
import ./scenes { file_names, file_of, has_status, run_body, send_head, sign_up, upload, wait_for }
import ./signals { noise }

with scenarios

// Ann has uploaded `file` as "far", and it's stored at `path`.
data Bench { ann: TestClient, file: List<u8>, path: Text }

fn with_bench(count: Size, quota: Size = 1 << 30, scene: fn(Bench)) {
  scenarios.run(main.main, settings: ["QUOTA_BYTES={quota}"], () => {
    (ann, file) = (sign_up("ann"), file_of(noise(count, 10_000)))
    expect upload(ann, "far", file).status() == 201
    scene(Bench { ann, file, path: "data/blobs/{file_names()[0]}" })
  })
}

fn Bench.stored(self) -> List<u8> { read_file_bytes(@path) else panic("the recording is stored") }

fn Bench.flip_bit(self, at: Size) {
  var stored = @stored()
  stored[at] ^= 1
  write_file(@path, stored)
}

fn Bench.send_again(self) -> scenarios.Reply { upload(@ann, "far", @file) }

fn Bench.downloads_whole(self) -> Bool { @ann.get("/recordings/far").bytes() == @file }

fn Bench.start_run(self) -> Text {
  "/runs/{@ann.post("/runs", run_body("far", "far")).text_at("id")}"
}

test "sending a damaged recording again mends it" {
  set_time_limit(120s)
  at = each(1000, 300_000)
  with_bench(200_000, bench => {
    (ann, other) = (bench.ann, file_of(noise(200_000, 10_000, seed: 3)))
    bench.flip_bit(at)
    broken = send_head(ann, "GET /recordings/far")
    if at == 1000 {
      expect has_status(broken, 503)
    } else {
      expect has_status(broken, 200)
      received = broken.bytes()
      expect received.cut_bytes("\r\n\r\n").1 is some(body)
        and 0 < body.size < at
        and bench.file.starts_with(body)
    }

    expect upload(ann, "far", other).text_at("error") == "name_in_use"
    expect bench.send_again().status() == 200 and bench.downloads_whole()
    expect upload(ann, "far", other).text_at("error") == "name_in_use"

    kill()
    start([])
    expect bench.downloads_whole()
    _ = wait_for(ann, bench.start_run(), "done")
  })
}

test "a recording that fills the quota can be sent again, and mended" {
  set_time_limit(120s)
  with_bench(200_000, quota: 400_012, bench => {
    expect bench.send_again().status() == 200
    bench.flip_bit(1000)
    expect bench.send_again().status() == 200 and bench.downloads_whole()
  })
}
