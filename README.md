# Echo Canceller Bench

The bench is an HTTP service that shows audio engineers how well an echo canceller copes with their
own recordings. You upload what a speakerphone played (the *far end*) and what its microphone heard,
and choose the settings. In the background, a normalized least-mean-squares (LMS) filter learns the
echo and subtracts it. It stops learning during *double-talk*, when someone near the microphone talks.

Each such *run* gives you three downloads:
- The *residual* is the microphone's recording with the echo subtracted.
- The *report* has a row for each *block* of 256 samples. It says whether the block was flagged as
  double-talk, and how many decibels quieter it became, which is its echo return loss enhancement
  (ERLE).
- The *echo path* is the filter that was learned.

## A first run

You need Stet, Python 3, and curl 7.82 or later. Build and start the server from the project's top.
It runs until you press Ctrl-C, so give it a terminal of its own.

    stet build && tmp/main

Open a second terminal in an empty folder. This makes two seconds of noise and its echo, which comes
40 samples later at 0.3 of the level. A tone in the middle stands for a near-end talker.

    python3 - <<'END'
    import math, random, struct
    random.seed(1)
    far = [random.randint(-8000, 8000) for _ in range(32000)]
    mic = [round(far[n - 40] * 0.3) if n >= 40 else 0 for n in range(32000)]
    for n in range(16000, 20000): mic[n] += round(9000 * math.sin(n / 5))
    for name, samples in ("far", far), ("mic", mic):
        with open(name + ".ecb", "wb") as file:
            file.write(struct.pack(f"<4sII{len(samples)}h", b"ECB1", 16000, len(samples), *samples))
    END

In the same terminal, this signs up as Ann, runs the canceller and downloads the results. If Ann has
signed up already, put `/login` in place of `/join`.

    field() { python3 -c "import json, sys; print(json.load(sys.stdin)['$1'])"; }
    URL=http://127.0.0.1:8080
    TOKEN=$(curl -s $URL/join --json '{"name": "ann", "password": "a long password"}' | field token)
    api() { curl -s -H "Authorization: Bearer $TOKEN" "$@"; }

    api -T far.ecb $URL/recordings/far | field sample_count
    api -T mic.ecb $URL/recordings/mic | field sample_count
    ID=$(api $URL/runs --json '{"far_end": "far", "microphone": "mic", "filter_length": 128,
      "step_size": 0.5, "double_talk_threshold": 0.5}' | field id)

    while [ "$(api $URL/runs/$ID | field status)" = pending ]; do sleep 1; done
    api $URL/runs/$ID/residual -o residual.ecb
    api $URL/runs/$ID/blocks.csv -o blocks.csv
    api $URL/runs/$ID/echo_path.csv -o echo_path.csv
    api $URL/runs/$ID | field summary

Within a few seconds, it prints each recording's length and the run's summary:

    32000
    32000
    {'blocks': 125, 'double_talk_blocks': 17, 'erle_db': 23.07, 'strongest_lag': 40}

In blocks.csv, the ERLE climbs from 3 dB to nearly 70 over the first ten blocks as the filter learns.
Those first blocks are why the summary's ERLE is lower. Blocks 62 to 78, which have the tone, are
flagged as double-talk. In echo_path.csv, the coefficient at lag 40 is about 0.3, and the rest are
nearly 0.

## Recordings

A recording, or a residual, is the four bytes `ECB1`, the sample rate in Hz and the sample count as
unsigned 32-bit numbers, and then that many signed 16-bit mono samples. All are little-endian. It may
have 2^26 samples, which is 23 minutes at 48 kHz.

## The canceller

A request for a run names a `far_end` and a `microphone` recording, and has these settings. Those with
no default are required.

| Setting | Range | Default |
|-|-|-|
| `filter_length`, L | 1 to 32,768 samples | |
| `step_size`, μ | Above 0 and below 2 | |
| `double_talk_threshold`, T | Above 0. 0.5 suits an echo that's at least 6 dB below the far end | |
| `regularization`, R | 1 to 32,767 | 1 |
| `noise_floor`, F | 0 to 32,767 | 0 |
| `hangover_blocks`, H | 0 to 10,000 | 0 |
| `delay`, D | −1,000,000 to 1,000,000 samples | 0 |
| `leakage`, λ | At least 0 and below 1 | 0 |

All but μ, T and λ are whole numbers. A bad one gets 400, with its name in `field`.

The far end is delayed first, for both the filter and the detector: the microphone's sample n goes
with the far end's sample n − D. Only samples outside the far-end recording are silent.

With x the last L far-end samples and d the microphone's, the residual is e = d − w·x. The
coefficients w start at 0, and after each sample become (1 − λ)·w + g·x, where
g = μ·e / (x·x + L·R²). Floats that get very small are slow, so a g that's within 10^-100 of 0 is
skipped, and a coefficient that fades that far is taken as 0. The fading goes on when g is skipped,
as in a silence.

A block is 256 samples, and the last may be shorter. A talker is detected in it if the microphone's
peak in it is over F, and over T times the far end's peak in it and the L − 1 samples before
(Geigel's detector). That block and the H after it are flagged as double-talk, and one that's flagged
without a detection of its own is *held*. The echo is still subtracted in a flagged block, but w
doesn't change, and doesn't fade. While the far end is silent, any sound over F is a talker, and by
default that includes hiss of ±1.

### Its results

blocks.csv has `block`, `first_sample`, `sample_count`, `start_seconds`, `microphone_energy`,
`residual_energy`, `erle_db`, `double_talk` and `held`. An energy is a sum of squared samples, as
they're stored. ERLE is 10·log10(microphone energy / residual energy), and `undefined` if the
microphone is silent, which means that every sample is exactly 0, whatever F is. A silent residual
counts as an energy of 1, so a very quiet block gets a low ERLE even when it's cancelled perfectly. A
run's `summary` has the ERLE of all its unflagged blocks together, or null if that's undefined.

echo_path.csv has w as it stood after the last sample, in L rows of `tap`, `lag` and `coefficient`.
Tap 0 weighs the newest far-end sample, a lag is tap + D, and a coefficient has six decimal places.
The summary's `strongest_lag` is the lag whose coefficient, as shown, is furthest from 0. It's the
lowest on a tie, and null if all show 0.

A run fails with `diverged`, and has no results, if a coefficient is beyond ±10^200 at the end of a
block, or ends too large for the echo path, which shows up to about ±9.2·10^12.

## Choosing the settings

### Real rooms

The defaults suit clean signals like those of the first run. For a real call at 16 kHz, start with:

    "regularization": 300, "hangover_blocks": 16, "double_talk_threshold": 0.35

The first keeps room noise from wrecking the filter while the far end is quiet, and the second keeps
it frozen between a talker's syllables. 16 blocks are about a quarter of a second, so use 48 at
48 kHz. In a model of a 20-second call, these removed 26 dB of echo while the near end talked.

If hiss is flagged in the far end's pauses, add `"noise_floor": 60`, or just over your hiss's peak.
That protects a talker's onset less, so it isn't a starting setting. In a modelled call, 60 cut the
echo removed during double-talk from 27 dB to 7.

### Leakage

Firmware often lets the coefficients fade toward 0, so that a wrong one can't linger while the far
end does nothing to correct it. To try that, start with `"leakage": 0.000001`. This is what it cost in
a modelled 20-second call, with the settings above for a real call:

| `leakage` | Fall in the echo that's really removed |
|-|-|
| 0.000001 | 0.1 dB |
| 0.00001 | 2 to 3.5 dB |
| 0.0001 | 14 to 17 dB |

The summary can hide this cost, because its ERLE leaves out flagged blocks.

Nothing fades in a flagged block, so nothing fades in a pause whose hiss is flagged. A `noise_floor`
at or over the hiss's peak remedies that.

Keep `step_size` + `leakage` at 2 or less. More is accepted, but the filter can then grow without
bound. The run fails with `diverged` only at the limits under [Its results](#its-results). Short
of them it's `done`, however far the filter has blown up, so look at its ERLE and its echo path.

### Finding the delay

The filter only finds an echo whose lag is from `delay` to `delay` + `filter_length` − 1 samples.
150 ms of playback delay is 2,400 samples at 16 kHz, so 512 taps would miss it. Run a long filter
first, and read the summary's `strongest_lag`. Then run a short one that starts a little before that.
This goes on from the first run, in the same terminal:

    run() {
      ID=$(api $URL/runs --json '{"far_end": "far", "microphone": "mic", "step_size": 0.5,
        "double_talk_threshold": 0.35, "regularization": 300, "hangover_blocks": 16,
        "filter_length": '$1', "delay": '$2'}' | field id)
      while [ "$(api $URL/runs/$ID | field status)" = pending ]; do sleep 1; done
      api $URL/runs/$ID
    }

    LAG=$(run 8192 0 | python3 -c "import json, sys; print(json.load(sys.stdin)['summary']['strongest_lag'])")
    run 512 $((LAG - 64))

For the first run's recordings, the run that this prints has a `delay` of −24 and a `strongest_lag`
of 40.

A real echo stands out from the rest of echo_path.csv, which also shows how many taps its tail needs.
If nothing stands out, or `strongest_lag` is null, search again with another `delay`. Use a negative
one if the microphone's recording may have started later than the far end's.

## Routes

| Route | What it does |
|-|-|
| `POST /join`, `POST /login` | Take a `name` and a `password`, and return a bearer `token` |
| `POST /logout`, `DELETE /me` | End the session, or delete the account and all of its data |
| `PUT /recordings/:name` | Stores the body. 201, or if the name is in use, 200 for the same file, which mends a damaged copy, and 409 for another |
| `GET`, `DELETE /recordings/:name` | Download or delete a recording |
| `POST /runs` | Queues a run, and returns it with 202. It honors an `Idempotency-Key` header |
| `GET /runs/:id` | Its `status` is `pending`, `done` with a `summary`, or `failed` with a `failure` |
| `GET /runs/:id/residual`, `GET /runs/:id/blocks.csv`, `GET /runs/:id/echo_path.csv` | Its results, or 409 `not_done` unless it's done |
| `DELETE /runs/:id` | Deletes the run and its results, and stops it if it's pending |
| `GET /recordings`, `GET /runs` | Lists, by name and newest first. Pass `limit`, and a page's `next` as `from` |
| `GET /healthz` | Says that the server is up |

An error looks like `{"error": "wrong_length", "message": "…"}`. A bad recording gets 400 with
`bad_header` or `wrong_length`, and a run over two different rates gets 400 with `rate_mismatch`.

## Running a server

The server listens on `HOST` (127.0.0.1) and `PORT` (8080), and keeps its data in the folder `DATA`
(data). Each engineer may store `QUOTA_BYTES` (1 GiB) of recordings and results. At 48 kHz, a run with
the longest filter can take about as long as its recording lasts, or half as long again with leakage.

Nothing limits how many uploads an engineer has open. Your own never make your run fail, but another
engineer's can use up the disk or the file descriptors, and so fail your run.

The server upgrades an earlier release's data, so back up `DATA` first if you may want to go back.

### Memory

Allow 2 GB of memory for four of the largest runs at once. Set the limit with `STET_MEMORY`:

    STET_MEMORY=2G tmp/main

Without that, it's the container's limit, or all of the machine's memory. The log gives it at the
start. A container also counts memory that the kernel uses, so with that setting, give one 3 GB.

The four runs hold only about 600 MB, but need the rest as room to work and to save. With too little,
such as 1 GB, they share one core and take nearly four times as long, and nothing is logged about
that. A run may also be stopped as it saves, which logs "task stopped", and have to begin again. That
counts as one of its ten tries. A report's download may get 503.

## What's proved, and what's tested

From the project's top, these run the proofs, and then the tests and the scripts in test/:

    stet prove --thorough
    stet test --thorough --scripts

A plain `stet test` is quicker, since it tries fewer faults and skips the scripts.
slow/side_by_side.stet has to be run by hand, and its first lines say how.

### Proved

The proofs about a run's results hold if it gets any. They start from its stored settings and the
samples that are read for it, and end with the results that are handed over to be stored. Getting
from your request to there, and from there to your download, is only tested. All of the proofs trust
Stet's libraries, and say nothing of a call that panics or never ends.

- **Uploads.** A recording's stored rate and count are those in its file's first twelve bytes, and
  the file is as long as that count says. Two of your recordings can be a run's inputs if, and only
  if, their rates agree.
- **The residual** comes from its run's recordings and settings. It has the microphone's rate, and as
  many samples. Each is the e of the equations above, including the delay and the leakage, and is
  rounded, or clamped if it's out of range. src/equations.stet has those equations in 64-bit floats.
  It's only tested that e is never NaN.
- **Double-talk.** A block is flagged in the report exactly when a talker is detected in it or in one
  of the H blocks before it, and is held exactly when it's flagged with no detection of its own. The
  coefficients never change in a block with a detection, nor in the H after it. A silent block is
  flagged only if it's held. The proof compares floats, so the tie is only tested: a peak of exactly
  T times the far end's isn't a talker.
- **Leakage.** The coefficients fade after each sample, except in a flagged block, and never with a λ
  of 0. Fading never leaves one so near 0 that it's slow to compute with (a subnormal float). How
  long a run takes isn't proved.
- **The echo path** is the filter that made the residual, as it stood after the last sample, rounded
  to six places. Finishing a run always gives it an echo path file. The CSV has a row for each tap,
  in order, with its lag and coefficient. The strongest lag is as defined above, including ties and
  null.
- **The report.** A block's energies are those of its microphone samples and its saved residual
  samples. A report's CSV has a row for each block, in order, with that block's number, energies and
  flags. Its ERLE is `undefined` exactly when all of the block's microphone samples are 0. A summary
  counts the blocks and their flags, and has no ERLE exactly when every unflagged block is silent.
- **Accepted runs.** A run is saved together with one background job. It's only tested that the job
  is for that run, and finishes it.
- **Privacy.** The record of your recording or run can be opened only for you or by the background
  worker, and can be changed only on your behalf. Looking one up by name or id gives the same answer,
  or the same refusal, whatever other engineers have stored (src/privacy.stet). This trusts sign-in,
  and each route to use those lookups. It doesn't cover what's done with a record once it's open,
  such as which file is sent, nor the two lists, the quota or timing.

### Checked at run time

- Each ERLE, and each coefficient of an echo path, is checked to be a finite decimal on every call.
- A residual's header and length are compared with the microphone's again as it's saved.
- Every change to the data is checked to keep its engineer within their limits, and to their own rows.

### Only tested

- **You get the run that you asked for.** A good upload is accepted, and a run has the recordings and
  settings in your request. Its residual, report, echo path and summary are attached to it, each in
  its place, and the summary is of that report and that echo path. Each download sends the right file.
- **The echo is cancelled.** The equations remove an echo, and agree with the plain canceller in
  src/signals.tests. A run fails with `diverged` just when it should, and never if μ + λ is at most 2.
- **The figures are shown correctly.** Each ERLE is the right number of decibels. A coefficient is
  shown to the nearest millionth, and never as −0. The tests also cover the JSON replies, the column
  names of both CSVs, and the `first_sample`, `sample_count` and `start_seconds` of blocks.csv.
- **Your data is kept.** A file reads back as it was stored. An upload or a run survives crashes, power
  failures and a full disk, and a run never has half of its results. An upload's 200 or 201 leaves a
  sound copy, even if the stored one was damaged.
- **An upgrade changes no result.** Data from earlier releases still opens, and with the newer
  settings at their defaults, a run has the results that it had then. src/upgrade.tests tries a done
  run and a pending run from each of three releases. Their speed was only compared by hand.
- **Your run gets its turn.** It waits for your unfinished uploads, whether they use up the quota, the
  disk or the file descriptors, and still fails if its results don't fit or ten tries fail for other
  reasons. On the built server, one engineer's backlog doesn't hold up another (test/run.stet).
- **Your work stays private.** No route, including the lists and the quota, shows anything of one
  engineer's to another.
- **Silence doesn't slow a run down.** No recording or setting makes the coefficients small enough to
  be slow. On the built server, a leaky run through a long silence takes under twice as long as one
  through sound (test/silence.stet). By hand, it took less time.
- **The largest runs work.** The built server handles the largest recording and the longest echo path
  (test/run.stet). With the memory that's asked for above, none of four of the largest runs is stopped
  or begun again while reports are downloaded (test/memory.stet), and they go side by side
  (slow/side_by_side.stet).
