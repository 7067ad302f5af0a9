// Scenes in which a stored recording is damaged, and its engineer sends it again.
import tasks
import server/scenarios { kill, remove_file, start, wait, write_bytes, write_file }
import ./benches { Bench, flip_bit, stored_at, with_bench }
import ./scenes {
  begin_upload, file_names, file_of, finish_run, has_status, send_head, sign_up, start_run, upload,
}
import ./signals { noise }

with scenarios

fn Bench.send_again(self) -> scenarios.Reply { upload(@ann, "far", @file) }

fn Bench.downloads_whole(self) -> Bool { @ann.get("/recordings/far").bytes() == @file }

test "sending a damaged recording again mends it" {
  set_time_limit(120s)
  at = each(1000, 300_000)
  with_bench(200_000, bench => {
    (ann, other) = (bench.ann, file_of(noise(200_000, 10_000, seed: 3)))
    flip_bit(bench.path, at)
    broken = send_head(ann, "GET /recordings/far")
    if at == 1000 {
      expect has_status(broken, 503)
    } else {
      expect has_status(broken, 200)
      received = broken.bytes()
      expect received.cut_bytes("\r\n\r\n").1 is some(body)
        and 0 < body.size < at
        and bench.file.starts_with(body)
    }

    expect upload(ann, "far", other).text_at("error") == "name_in_use"
    expect bench.send_again().status() == 200 and bench.downloads_whole()
    expect upload(ann, "far", other).text_at("error") == "name_in_use"

    kill()
    start([])
    expect bench.downloads_whole()
    _ = finish_run(ann, microphone: "far")
  })
}

test "a recording that fills the quota can be sent again, and mended" {
  set_time_limit(120s)
  with_bench(200_000, quota: 400_012, bench => {
    expect bench.send_again().status() == 200
    flip_bit(bench.path, 1000)
    expect bench.send_again().status() == 200 and bench.downloads_whole()
  })
}

type Damage = flipped_bit | flipped_bit_near_end | cut_short | extended | swapped | missing

// `offset` says how far from the file's start or end the damage is.
fn Bench.suffer(self, damage: Damage, offset: u16) {
  from_start = offset % @stored.size
  from_end = @stored.size - 1 - from_start
  match damage {
    :flipped_bit => flip_bit(@path, from_start)
    :flipped_bit_near_end => flip_bit(@path, from_end)
    :cut_short => write_file(@path, @stored[..from_end])
    :extended => write_file(@path, @stored + [0])
    :missing => remove_file(@path)
    :swapped => {
      before = file_names()
      twin = file_of(scenes.samples_of(@file), rate: 16_000)
      expect upload(sign_up("bo"), "far", twin).status() == 201
      added = file_names().filter(name => not before.has(name))[0]
      write_file(@path, stored_at("data/blobs/{added}"))
    }
  }
}

// Starts a run that holds the recording, and stays pending since its other one can't be read. That
// takes 14 bytes of the quota.
fn Bench.hold_in_pending_run(self) {
  expect upload(@ann, "mic", file_of([1])).status() == 201
  for name in file_names() {
    if not @path.ends_with(name) { remove_file("data/blobs/{name}") }
  }

  _ = start_run(@ann)
}

// The library stores a file in pieces of 64 KiB.
table Length | count: Size {
  empty      | 0
  short      | 10
  one_piece  | 32_762
  two_pieces | 33_000
}

test "after any damage, even while it's sent again, a 200 means that the recording is sound" (
  length: Length,
  offset: u16,
) {
  set_time_limit(5m)
  (damage, is_during_upload, has_pending_run) =
    (each(Damage.all), each(false, true), each(false, true))
  with_bench(length.count, bench => {
    if has_pending_run { bench.hold_in_pending_run() }
    if not is_during_upload { bench.suffer(damage, offset) }

    last = bench.file.size - 1
    _ = begin_upload(bench.ann, bench.file.size)
    _ = write_bytes("raw", bench.file[..last], 1s)
    if is_during_upload { bench.suffer(damage, offset) }
    expect has_status(write_bytes("raw", bench.file[last..], 1s), 200)

    expect bench.downloads_whole()
    _ = finish_run(bench.ann, microphone: "far")
  })
}

test "if a pending run leaves no room for a second copy, only a damaged recording is refused" {
  with_bench(10, quota: 32 + 14, bench => {
    bench.hold_in_pending_run()
    expect bench.send_again().status() == 200

    flip_bit(bench.path, 20)
    expect bench.send_again().text_at("error") == "over_quota"

    flip_bit(bench.path, 20)  // An operator restores the file.
    expect bench.send_again().status() == 200 and bench.downloads_whole()
  })
}

test "uploads that mend a recording at the same time leave one sound copy" {
  set_time_limit(120s)
  with_bench(10, bench => {
    flip_bit(bench.path, 20)
    statuses = simulate(only: [], () => tasks.map_index(3, _ => bench.send_again().status()))
    expect statuses == [200, 200, 200] and bench.downloads_whole()
    wait(2m)
    expect file_names().size == 1
  })
}

test "whatever fails, a mend that was acknowledged is kept, and a retry is safe" {
  set_time_limit(120s)
  with_bench(10, bench => {
    flip_bit(bench.path, 20)
    reply = simulate(() => bench.send_again())
    if reply.end is :status(200) { expect bench.downloads_whole() }
    expect bench.send_again().status() == 200 and bench.downloads_whole()
  })
}
