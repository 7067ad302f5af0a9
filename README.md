# Echo Canceller Bench

An HTTP service where audio engineers try an echo canceller on their own recordings. Upload a far-end
and a microphone recording, choose the settings, and it runs normalized LMS in the background. Then
download the residual, and a report of each block's echo return loss enhancement (ERLE).

## Running it

    stet build && tmp/main

It listens on `HOST` (127.0.0.1) and `PORT` (8080), and keeps its data in the folder `DATA` (data).
Each engineer may store `QUOTA_BYTES` (1 GiB) of recordings and results. Allow 1 GB of memory
for four of the largest runs at once. At 48 kHz, a run with the longest filter can take about as
long as its recording lasts.

This makes two seconds of noise and its echo, with a tone for a near-end talker in the middle:

    python3 - <<'END'
    import math, random, struct
    far = [random.randint(-8000, 8000) for _ in range(32000)]
    mic = [round(far[n - 40] * 0.3) if n >= 40 else 0 for n in range(32000)]
    for n in range(16000, 20000): mic[n] += round(9000 * math.sin(n / 5))
    for name, samples in ("far", far), ("mic", mic):
        with open(name + ".ecb", "wb") as file:
            file.write(struct.pack(f"<4sII{len(samples)}h", b"ECB1", 16000, len(samples), *samples))
    END

And this runs the canceller over them:

    field() { python3 -c "import json, sys; print(json.load(sys.stdin)['$1'])"; }
    URL=http://127.0.0.1:8080
    TOKEN=$(curl -s $URL/join --json '{"name": "ann", "password": "a long password"}' | field token)
    api() { curl -s -H "Authorization: Bearer $TOKEN" "$@"; }

    api -T far.ecb $URL/recordings/far
    api -T mic.ecb $URL/recordings/mic
    ID=$(api $URL/runs --json '{"far_end": "far", "microphone": "mic", "filter_length": 128,
      "step_size": 0.5, "double_talk_threshold": 0.5}' | field id)

    while [ "$(api $URL/runs/$ID | field status)" = pending ]; do sleep 1; done
    api $URL/runs/$ID/residual -o residual.ecb
    api $URL/runs/$ID/blocks.csv

## Routes

| Route | What it does |
|-|-|
| `POST /join`, `POST /login` | Take a `name` and a `password`, and return a bearer `token` |
| `POST /logout`, `DELETE /me` | End the session, or delete the account and all of its data |
| `PUT /recordings/:name` | Stores the body. 201, or if the name is in use, 200 for the same file and 409 for another |
| `GET`, `DELETE /recordings/:name` | Download or delete a recording |
| `POST /runs` | Queues a run, and returns it with 202. It honors an `Idempotency-Key` header |
| `GET /runs/:id` | Its `status` is `pending`, `done` with a `summary`, or `failed` with a `failure` |
| `GET /runs/:id/residual`, `GET /runs/:id/blocks.csv` | Its results, or 409 unless it's done |
| `DELETE /runs/:id` | Deletes the run and its results, and stops it if it's pending |
| `GET /recordings`, `GET /runs` | Lists, by name and newest first. Pass `limit`, and a page's `next` as `from` |
| `GET /healthz` | Says that the server is up |

An error looks like `{"error": "wrong_length", "message": "…"}`. A bad recording gets 400 with
`bad_header` or `wrong_length`, and a run over two different rates gets 400 with `rate_mismatch`.

## Recordings

A recording, or a residual, is the four bytes `ECB1`, the sample rate in Hz and the sample count as
unsigned 32-bit numbers, and then that many signed 16-bit mono samples. All are little-endian. It may
have 2^26 samples, which is 23 minutes at 48 kHz.

## The canceller

| Setting | Range |
|-|-|
| `filter_length`, L | 1 to 32,768 samples |
| `step_size`, μ | Above 0 and below 2 |
| `double_talk_threshold`, T | Above 0. 0.5 suits an echo that's at least 6 dB below the far end |

With x the last L far-end samples and d the microphone's, the residual is e = d − w·x. The
coefficients w start at 0, and after each sample gain g·x, where g = μ·e / (x·x + L). A g that's
within 10^-100 of 0 is skipped, since floats that get much smaller are slow.

A block is 256 samples, and the last may be shorter. It's flagged as double-talk if the microphone's
peak in it is over T times the far end's peak in it and the L − 1 samples before (Geigel's detector).
The echo is still subtracted there, but w doesn't change.

blocks.csv has `block`, `first_sample`, `sample_count`, `start_seconds`, `microphone_energy`,
`residual_energy`, `erle_db` and `double_talk`. An energy is a sum of squared samples, as they're
stored. ERLE is 10·log10(microphone energy / residual energy), and `undefined` if the microphone is
silent. A silent residual counts as an energy of 1. A run's `summary` has the ERLE of all its
unflagged blocks together, or null if that's undefined.

## What's proved, and what's tested

The proofs trust Stet's libraries, and say nothing of a call that panics or never ends. They stop at
the files: they cover the bytes that we hand over to be stored, and take those that we read as given.
They also start from the run as it's stored, and not from your request.

Proved:
- **Uploads.** A recording's stored rate and count are those in its file's first twelve bytes, and
  the file is as long as that count says. Those two checks refuse nothing else. Two of an engineer's
  recordings can be a run's inputs if, and only if, their rates agree.
- **The residual** that's made for a run comes from that run's recordings and settings. Its file
  begins with the microphone's rate and count, which are also what's stored beside it, and it has
  that many samples. Each is the e of the equations above, rounded, or clamped if it's out of range.
  src/equations.stet has those equations in 64-bit floats, and leaves w·x to `math.dot`. That e is
  always a number, and never NaN, is only tested.
- **Double-talk.** A block is flagged in the report exactly when the detector above says so, and the
  coefficients are unchanged across each flagged block. A silent block is never flagged. This holds
  for any filter and any length of recording. The proof compares floats, so that a peak of exactly
  T times the far end's isn't flagged is only tested.
- **The report.** A block's energies are those of its microphone samples and its saved residual
  samples. A report's CSV has a row for each block, in order, with that block's number, energies and
  flag. Its ERLE is `undefined` exactly when all of the block's microphone samples are 0. A summary
  counts the blocks and the flags that it's given, and has no ERLE exactly when every unflagged block
  is silent.
- **Accepted runs.** The change that saves a run also queues one job. That the job finishes the run
  is only tested.
- **Privacy.** A stored row can be read only for a signed-in caller who owns it, in a change made for
  its owner, or by the worker, and no route or job changes a row except for its owner. Looking up a
  recording or a run by name or id gives the same answer, or the same refusal, whatever other
  engineers have stored (src/privacy.stet). This trusts sign-in, and each handler to use those
  lookups. It doesn't cover the two lists, the quota or timing.

Checked at run time:
- An ERLE is a finite decimal, on every call.
- A residual's header and length are the microphone's, again as it's saved.
- Engineers stay within their limits, and change only their own rows, at every change.

Only tested:
- That a good upload is accepted, and that a run has the recordings and settings that you asked for.
- That a run's residual, report and summary are then attached to it, and that the summary is of that
  report's blocks.
- That a file reads back as it was stored, and that each download sends the right one.
- That the equations cancel an echo, and agree with the plain version in src/signals.tests.
- That no recording or setting makes the coefficients small enough to slow a run down.
- The ERLE figures, the CSV's other three columns, and the JSON replies, such as a summary's null.
- That an upload or a run survives crashes, power failures and a full disk, and that a run never has
  half of its results.
- That no route, including the lists and the quota, shows anything of one engineer's to another.
- On the built server, by test/run.stet: the largest recording, and that one engineer's backlog
  doesn't hold up another.
