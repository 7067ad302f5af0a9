# Notes

## Rules that must always hold
1. My two recordings are accepted only if they have the same sample rate, and each has as many
   samples as its header says.
2. My residual has exactly as many samples as my microphone recording.
3. A residual sample is rounded, and one that's too loud is clamped to 16 bits and never wrapped.
4. The filter's coefficients don't change in a block that's flagged as double-talk. That's each block
   where a talker is detected, and the `hangover_blocks` after it. Leakage is no exception.
5. A block whose microphone is silent has an undefined enhancement, and no block has an infinite one.
6. A run that was accepted isn't lost, even in a crash, and I never get half of its results. A new
   run's results include its echo path, which is the filter that made my residual, as it ended.
7. Nobody else can see or change my recordings and runs.
8. With leakage, a long silence doesn't make my run slower than sound would.
9. My unfinished uploads never make my run fail.
10. When my upload gets 200 or 201, the bench holds a sound copy of it.

## Other rules

### Accounts
- **Signing up.** Anyone who can reach the server may sign up. The quota and the turns are for each
  account, and nothing limits all accounts together.
- **Limits.** An engineer may have 10,000 recordings, 10,000 runs and 10,000 runs waiting, and gets
  409 past that. A run that's deleted while it waits counts as waiting until its turn comes.

### Recordings
- **Names.** A name has up to 200 bytes. Uploading under a longer one gets 400 with the field `name`,
  and downloading or deleting it gets 404, though an address of over about 8 KB gets 414 first. A name
  gets 400 `odd_path` if it has a slash or an ASCII control character, or if, split at each backslash
  and semicolon, it has a part that's `.` or `..`. So `a\..\b` and `.;x` are refused, and `a..b` isn't.
- **Damage.** A damaged recording's download gets 503 if the damage is near its start. If it's further
  in, the download gets 200 and is cut off, with no wrong byte. When the recording is mended, a run
  that's already pending keeps the damaged copy, and if that leaves no room for the new one, the
  upload gets `over_quota`. Sending a sound recording again gets 200, even at a full quota. To replace
  a recording with another file, delete it first, even if it's damaged.
- **Deleting** a recording doesn't affect its runs. A pending run keeps the file, which counts against
  the quota until that run ends.

### Runs
- **Lengths.** The two recordings may differ in length. The far end that outlasts the microphone is
  ignored, unless a negative `delay` brings it in. A recording may have no samples, and if it's the
  microphone's, the run has an empty residual, no blocks and an echo path of zeros.
- **Rounding.** Halves round away from zero, in a residual and in an echo path. The filter adapts to
  the error before it's rounded or clamped.
- **A null setting** gets 400, and not its default.
- **Turns.** Up to four runs go at a time, at most two of them for one engineer, and the last place is
  kept for an engineer who has no run going. Waiting engineers take turns by whole runs, so a short
  run doesn't overtake long ones. If three engineers' runs take all four places, a fourth waits for
  one to end, which for the largest is 10 to 25 minutes, or half as long again with leakage. A run
  that's interrupted by a restart begins again.
- **Failing.** A run whose residual, report and echo path don't fit the quota is accepted all the
  same. It fails with `over_quota` only after all of its work, so its engineer can make room
  meanwhile. A run fails with `server_error` after ten failed tries, but it stays pending for as long
  as the disk is too full to save anything, or its tries are held up. A try is *held up* if the
  results fit beside what's stored but its engineer's unfinished uploads leave no room to save them,
  or if it runs out of disk space or file descriptors while its engineer is uploading. The run then
  keeps no place, queues again in under ten minutes, and repeats its work.
- **Runs from earlier releases.** A run that was stored before a setting was added shows its default.
  If it was done before echo paths were kept, no block of it is held, its `strongest_lag` is null and
  its echo path gets 409 `no_echo_path`. If it was pending then, and there's no room for its echo
  path, it fails with `over_quota`.
