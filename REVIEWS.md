# Reviews

## 2027-01-07, at 8b1aae8: no bug found

Tried on the built server:
- **The arithmetic.** 700 random runs matched a model written from README.md, in every residual
  sample, report row, summary and echo path. They mixed all eight settings, mostly at their edges,
  with silence, clipping, unequal lengths and up to 131,500 samples. README.md's commands work.
- **Input.** Files that are cut short, doubled or sent a byte at a time, odd names, paging, and odd
  numbers such as a `leakage` of −0, 5e-324 and 0.9999999999999999.
- **Callers.** A stranger, another engineer, a deleted account's name taken again, a repeat after a
  kill, and twelve callers with one name or one `Idempotency-Key`.
- **Restarts.** A run gave the same residual after 13 kills, and another after 13 clean stops. Data
  from the build before `leakage` gave the same bytes, done or pending, and a new run took as long.
- **Faults.** Damaged, shortened and missing stored files never gave a wrong answer, and twenty failing
  runs didn't hold up a good one. Also results that exceed the quota, and a lowered quota.
- **Size.** Four of the largest runs at once took under 600 MB, with 16 taps. Downloads and logins
  stayed quick beside four long runs. 10,000 recordings and 10,000 runs were made and deleted.

Not tried: a real full disk or power failure, and README.md's figures in dB for a modelled call.

### For the owner to decide
None of these is counted as a bug, but each could hurt a user.

1. **Hiss turns leakage off in the far end's pauses, which is where it's meant to work.** This follows
   from the first open question in NOTES.md: with the default `noise_floor`, hiss is flagged, and
   nothing fades in a flagged block. The ticket's case 4, with `leakage` 0.00001, gives `0,0,0.147153`.
   With ±1 in place of the microphone's zeros, 390 of 391 blocks are flagged, and the row is
   `0,0,0.398981`, hardly faded from 0.4. `noise_floor` 1 gives 0.147153 again. README.md's advice on
   leakage doesn't mention this. Should it, or should the coefficients fade in flagged blocks?
2. **A filter that has blown up can still be `done`.** This is the second open question in NOTES.md.
   With 80 far-end samples of 1,000, as many of 400 at the microphone, filter length 1, step size 1.9,
   threshold 1 and `leakage` 0.5, the run is done, with an ERLE of −37.51 and a coefficient of
   −155166499384.199040. With 100 samples it fails with `diverged`. Should such settings get 400?
3. **A slow upload that's too big for the quota can make a run that fits fail.** With `QUOTA_BYTES`
   10,000,000, store a 2 MB recording, keep a 9 MB upload open by a byte every 10 s, and run the
   recording against itself. All its work was done ten times, and after 17 minutes it failed with
   `server_error`. Once the upload was dropped, the same run succeeded. With the default quota, that
   takes nearly 1 GiB of uploads under way. Should such a run wait for them?
4. **A short run can wait behind other engineers' long ones,** as NOTES.md says. With three
   engineers' runs in all four places, a fourth's run of two samples stayed pending until a place was
   freed. Sign-up is open, so one person with three accounts can cause that. Is that acceptable?

## 2027-01-07, at d12b1f7: one bug, in speed, and two small slips in NOTES.md

This review looked where the one above didn't. It found no wrong result and no lost data.

### Bugs
1. **With the memory that README.md asks for, four of the largest runs share one core.**
   - Input: on four cores, start the server with `STET_MEMORY=1G`. Four engineers each upload 2^26
     samples of noise, and run that against itself, with step size 0.5 and threshold 9.
   - Right: they go side by side. README.md says "Allow 1 GB of memory for four of the largest runs
     at once", and NOTES.md says that a waiting engineer gets a place in 10 to 25 minutes.
   - Seen: the fourth run takes the server from three busy cores down to one, and nothing is logged
     about it. With 1,024 taps the four took 61 s, where three took 18 s. With 1200M, 2G or no limit,
     the four took 16 s. With 32,768 taps, none of the four had ended when the trial was stopped after
     55 minutes, and a fifth engineer's run of two samples was still waiting. With 2G, all five were
     done in under 20 minutes.
   - With `STET_MEMORY=1000000000`, a finished run can also be thrown away and done again. With 64
     taps, and one to eight downloads of the largest blocks.csv as the runs began, 4 of 12 rounds
     logged "task stopped: Memory: there isn't enough memory left to copy its data", with 580 MB in
     use. Every run was done in the end. It didn't happen without the downloads, or with 1G.
2. **A damaged recording's download doesn't always get 503,** as NOTES.md says that it does. Store
   200,000 samples, and flip a bit at byte 300,000 of the stored file. The download gets 200, and is
   cut off after 262,144 bytes. curl does report that.
3. **Some names that NOTES.md allows are refused.** `a\..\b`, `..\x` and `..;x` get 400 `odd_path`.

The last two may only need other words in NOTES.md.

### For the owner to decide
5. **With README.md's settings for a real call, the summary can hide much of what leakage costs.** In
   four modelled 20-second calls with quiet hiss (σ = 8), the near end talked for 15% of the time.
   But hiss in the far end's short pauses is detected and then held, so 74 to 85% of the blocks were
   flagged, and the summary covers only the rest. By the summary, a `leakage` of 0.00001 cost 0.1 to
   0.4 dB, and 0.0001 cost 2 to 6 dB, much as README.md says. But while only the far end talked, the
   echo that was really left rose by 1 to 7 dB, and by 8 to 16 dB. Without leakage, `noise_floor` 60
   flagged 17% of the blocks, and removed 12 to 18 dB more of that echo. Should the starting settings
   include it?

### Also tried, with nothing wrong
- **A failing disk.** While a run was under way, the built server's system calls were made to fail:
  no space, a disk quota, a file size limit, failed syncs, reads and deletions, and no descriptors.
  Each run ended with the right bytes once the fault was gone, and no stray file was left.
- **Stored data.** A second server on the same folder, a folder behind a link, and one stored file
  copied over another. Data from the build before the optional settings kept its results, and its
  passwords work. Those in src/old_data don't, because a scene's hashes match only in a scene.
- **Transfers.** HEAD, 600 resumed downloads, a file that's deleted or replaced during one, uploads
  that end early, and logging out or deleting the account during an upload. Also 28 odd names in
  downloads and paging, rates from 1 to 2^32 − 1, and 120 downloads of the largest report at once.
- **The quota.** Results larger than all of it, and four runs with room for one. After 40 rounds of
  refused uploads, deleted runs and kills, all of it was free again, to the byte.
- **Turns** among two, three and eight engineers with backlogs, and across a restart.
- **Speed.** Five kinds of silence at six leakages were no slower than sound, to within timing noise.
- **README.md's way to find the delay** found lags of 40, 2,400, 7,000 and −3,000 in those calls.

Not tried: a real power failure, and recordings of real speech.

## The owner's answers to those five questions
1. Nothing fades in a flagged block, and README.md is to say what that means for hiss.
2. `step_size` + `leakage` over 2 is accepted. Short of the limits for `diverged`, the run is done.
3. A run waits for its engineer's unfinished uploads.
4. Turns stay by whole runs.
5. `noise_floor` stays out of the starting settings. In a modelled call, 60 cut the echo removed
   during double-talk from 27 dB to 7.
