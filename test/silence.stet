// Times a leaky run through a long silence on the built server, beside one through sound.
import exec
import random
import tasks
import web
import ./client { header, insist, join, start, start_run, upload, wait_for_summary }

// Times a leaky run over 400,000 samples, which are noise and its echo until `silent_from`.
fn time_leaky_run(api: web.Client, silent_from: Int) -> Duration {
  var rng = random.new(1), far_end = header(400_000), microphone = header(400_000)
  for n in 0..400_000 {
    sample = if n < silent_from { rng.below(16_001) - 8000 } else { 0 }
    far_end.put_le16(u16.wrap(sample))
    microphone.put_le16(u16.wrap((sample + 2 * sample.sign()) / 4))
  }

  upload(api, "far", far_end)
  upload(api, "mic", microphone)
  started = Clock.monotonic()
  summary = wait_for_summary(api, start_run(api, 4096, leakage: 0.01))
  insist(summary.double_talk_blocks == 0, "the filter is never frozen")
  Clock.monotonic() - started
}

fn main() {
  var server = start()

  // They run at the same time, so a busy machine slows both.
  engineers = [(join("ann"), 400_000), (join("bo"), 10_000)]
  times = tasks.map_index(2, i => time_leaky_run(engineers[i].0, silent_from: engineers[i].1))

  // Subnormal coefficients would take many times longer.
  insist(times[1] < times[0] * 2, "a long silence doesn't slow a leaky run down")
  _ = exec.stop(server, :term, 30s)
}
