# Notes

## Open questions
- **What does a block report when the residual is silent and the microphone isn't?** The ratio is
  infinite, and the spec only covers a silent microphone. "Undefined" would hide the best blocks, so
  the residual's energy counts as 1, the least that a block with any sound can have. So a
  very quiet block gets a low figure even when it's cancelled perfectly.
- **How quiet is "silent"?** Here, every sample of the block is exactly 0.
- **Is the near-end talker alone double-talk?** Here it is: a block with sound at the microphone and
  none from the far end is flagged, since none of it can be echo. Even hiss of ±1 counts, so most
  far-end pauses in a real recording are flagged. The alternative is a floor on the microphone's level.
- **May the two recordings differ in length?** The spec only has their rates agree, so they may. The
  far end is silent before its start and after its end, and what outlasts the microphone is ignored.
- **Should a short run overtake long ones?** Turns are by whole runs. If three engineers' runs take
  all four places, a fourth waits for one to end, which for the largest is 10 to 25 minutes. The
  alternative is to take turns within a run.
- **Should a run that can't fit the quota be refused at once?** It's accepted, and fails only after
  all of its work is done. That lets its engineer make room meanwhile.
- **Should sign-up be open to anyone?** It is, and the quota and the turns are for each account. So
  one person with many accounts can fill the disk and take every place. The alternatives are
  invitations, or a limit on all accounts together.

## Rules that must always hold
1. My two recordings are accepted only if they have the same sample rate, and each has as many
   samples as its header says.
2. My residual has exactly as many samples as my microphone recording.
3. A residual sample is rounded, and one that's too loud is clamped to 16 bits and never wrapped.
4. The filter's coefficients don't change in a block that's flagged as double-talk.
5. A block whose microphone is silent has an undefined enhancement, and no block has an infinite one.
6. A run that was accepted isn't lost, even in a crash, and I never get half of its results.
7. Nobody else can see or change my recordings and runs.

## Other rules
- Anyone who can reach the server may sign up. A recording or a run is private to its engineer.
- A recording's name has up to 200 bytes, and a longer one gets 404. It has no slash or ASCII control
  character, and isn't `.` or `..`.
- To replace a recording, delete it first. That includes one that's damaged on the disk, whose
  download gets 503: sending the same file again gets 200, and doesn't mend it.
- A recording may have no samples. Its run has an empty residual and no blocks.
- Halves round away from zero. The filter adapts to the error before it's rounded or clamped.
- The detector has no hangover: adaptation resumes in the first block that isn't flagged.
- Up to four runs go at a time, at most two of them for one engineer, and waiting engineers take
  turns. The last place is kept for an engineer who has no run going. A run that's interrupted by a
  restart begins again.
- Deleting a recording doesn't affect its runs. A pending run keeps the file, which counts against
  the quota until that run ends.
- A run fails with `over_quota` if its results don't fit the quota, and with `server_error` after ten
  failed tries. While the disk is too full to save anything, it stays pending.
- An engineer may have 10,000 recordings, 10,000 runs and 10,000 runs waiting, and gets 409 past
  that. A run that's deleted while it waits counts as waiting until its turn comes.
