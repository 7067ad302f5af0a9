# Notes

## Open questions
None.

## Rules that must always hold
1. My two recordings are accepted only if they have the same sample rate, and each has as many
   samples as its header says.
2. My residual has exactly as many samples as my microphone recording.
3. A residual sample is rounded, and one that's too loud is clamped to 16 bits and never wrapped.
4. The filter's coefficients don't change in a block that's flagged as double-talk. That's each block
   where a talker is detected, and the `hangover_blocks` after it. Leakage is no exception.
5. A block whose microphone is silent has an undefined enhancement, and no block has an infinite one.
6. A run that was accepted isn't lost, even in a crash, and I never get half of its results.
7. Nobody else can see or change my recordings and runs.
8. A new run is never done without its echo path, which is the filter that made my residual, as it
   ended.
9. Without `regularization`, `noise_floor`, `hangover_blocks` and `delay`, my residual, flags and
   ERLE are exactly as they were before those settings, and no slower.
10. Without `leakage`, or with 0, my results are exactly as they were before it, and no slower.
11. With leakage, a long silence doesn't make my run slower than sound would.
12. My unfinished uploads never make my run fail.
13. When my upload gets 200 or 201, the bench holds a sound copy of it.

## Other rules
- Anyone who can reach the server may sign up. A recording or a run is private to its engineer. The
  quota and the turns are for each account, and nothing limits all accounts together.
- A recording's name has up to 200 bytes. Uploading under a longer one gets 400 with the field `name`,
  and downloading or deleting it gets 404. An address of over about 8 KB gets 414 first.
- A name has no slash or ASCII control character. Split at each backslash and semicolon, it has no
  part that's `.` or `..`. Others get 400 `odd_path`, so `a\..\b` and `.;x` do, and `a..b` doesn't.
- To replace a recording with another file, delete it first, even if it's damaged on the disk.
- A damaged recording's download gets 503 if the damage is near its start. If it's further in, the
  download gets 200 and is cut off, with no wrong byte.
- Sending a damaged recording again mends it. A run that's already pending keeps the damaged copy, and
  if that leaves no room for the new one, the upload gets `over_quota`. Sending a sound one again gets
  200, even at a full quota.
- A recording may have no samples. Its run has an empty residual, no blocks and an echo path of zeros.
- The two recordings may differ in length. The far end is silent before its start and after its end.
  What outlasts the microphone is ignored, unless a negative `delay` brings it in.
- A block is silent only if every sample is exactly 0, whatever the `noise_floor` is.
- A silent residual counts as an energy of 1, so a very quiet block gets a low ERLE even when it's
  cancelled perfectly.
- The near-end talker alone is double-talk: with a silent far end, a block is flagged if the
  microphone's peak is over `noise_floor`. By default that includes hiss of ±1, and `noise_floor` is
  the remedy.
- Halves round away from zero, in a residual and in an echo path. The filter adapts to the error
  before it's rounded or clamped.
- A setting that's left out has its default, and one that's null gets 400.
- A run that was stored before a setting was added shows its default. If it was done before echo
  paths were kept, no block of it is held, its `strongest_lag` is null and its echo path gets 409
  `no_echo_path`. If it was pending then, and there's no room for its echo path, it fails with
  `over_quota`.
- Up to four runs go at a time, at most two of them for one engineer, and waiting engineers take
  turns. The last place is kept for an engineer who has no run going. A run that's interrupted by a
  restart begins again.
- Turns are by whole runs, so a short run doesn't overtake long ones. If three engineers' runs take
  all four places, a fourth waits for one to end, which for the largest is 10 to 25 minutes, or
  half as long again with leakage.
- Deleting a recording doesn't affect its runs. A pending run keeps the file, which counts against
  the quota until that run ends.
- A run fails with `over_quota` if its residual, report and echo path don't fit the quota. It's
  accepted all the same, and fails only after all of its work, so its engineer can make room meanwhile.
- A run is held up if its results fit beside what's stored, but its engineer's unfinished uploads
  leave no room to save them. It stays pending however long those last, and keeps no place while it
  waits. It repeats its work at each try, and waits under ten minutes before it queues for the next.
  A try that runs out of disk space or file descriptors counts as held up whenever its engineer is
  uploading.
- A run fails with `server_error` after ten failed tries, not counting those that were held up. While
  the disk is too full to save anything, it stays pending.
- An engineer may have 10,000 recordings, 10,000 runs and 10,000 runs waiting, and gets 409 past
  that. A run that's deleted while it waits counts as waiting until its turn comes.
