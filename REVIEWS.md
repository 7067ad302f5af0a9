# Reviews

## 2027-01-07, at 8b1aae8: no bug found

Tried on the built server:
- **The arithmetic.** 700 random runs matched a model written from README.md, in every residual
  sample, report row, summary and echo path. They mixed all eight settings, mostly at their edges,
  with silence, clipping, unequal lengths and up to 131,500 samples. README.md's commands work.
- **Input.** Files that are cut short, doubled or sent a byte at a time, odd names, paging, and odd
  numbers such as a `leakage` of −0, 5e-324 and 0.9999999999999999.
- **Callers.** A stranger, another engineer, a deleted account's name taken again, a repeat after a
  kill, and twelve callers with one name or one `Idempotency-Key`.
- **Restarts.** A run gave the same residual after 13 kills, and another after 13 clean stops. Data
  from the build before `leakage` gave the same bytes, done or pending, and a new run took as long.
- **Faults.** Damaged, shortened and missing stored files never gave a wrong answer, and twenty failing
  runs didn't hold up a good one. Also results that exceed the quota, and a lowered quota.
- **Size.** Four of the largest runs at once took under 600 MB, with 16 taps. Downloads and logins
  stayed quick beside four long runs. 10,000 recordings and 10,000 runs were made and deleted.

Not tried: a real full disk or power failure, and README.md's figures in dB for a modelled call.

### For the owner to decide
None of these is counted as a bug, but each could hurt a user.

1. **Hiss turns leakage off in the far end's pauses, which is where it's meant to work.** This follows
   from the first open question in NOTES.md: with the default `noise_floor`, hiss is flagged, and
   nothing fades in a flagged block. The ticket's case 4, with `leakage` 0.00001, gives `0,0,0.147153`.
   With ±1 in place of the microphone's zeros, 390 of 391 blocks are flagged, and the row is
   `0,0,0.398981`, hardly faded from 0.4. `noise_floor` 1 gives 0.147153 again. README.md's advice on
   leakage doesn't mention this. Should it, or should the coefficients fade in flagged blocks?
2. **A filter that has blown up can still be `done`.** This is the second open question in NOTES.md.
   With 80 far-end samples of 1,000, as many of 400 at the microphone, filter length 1, step size 1.9,
   threshold 1 and `leakage` 0.5, the run is done, with an ERLE of −37.51 and a coefficient of
   −155166499384.199040. With 100 samples it fails with `diverged`. Should such settings get 400?
3. **A slow upload that's too big for the quota can make a run that fits fail.** With `QUOTA_BYTES`
   10,000,000, store a 2 MB recording, keep a 9 MB upload open by a byte every 10 s, and run the
   recording against itself. All its work was done ten times, and after 17 minutes it failed with
   `server_error`. Once the upload was dropped, the same run succeeded. With the default quota, that
   takes nearly 1 GiB of uploads under way. Should such a run wait for them?
4. **A short run can wait behind other engineers' long ones,** as NOTES.md says. With three
   engineers' runs in all four places, a fourth's run of two samples stayed pending until a place was
   freed. Sign-up is open, so one person with three accounts can cause that. Is that acceptable?
