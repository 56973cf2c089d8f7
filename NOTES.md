# Notes

## Open questions about the spec
- Should a FAIL or an UNSTABLE whose report can't be written also give exit code 101? The owner's
  words were "a report that can't be written gives exit code 101", in a ticket that changed no
  behavior. Today only a PASS does, and the others keep their codes. README.md says that.

## Rules that must always hold
1. My command gets exactly the bytes of my sample, in order, however they're cut.
2. My command isn't blamed for dying of a broken pipe after the reader left.
3. A wrong or partial answer on an open pipe never passes, even if my command reports success. Nor
   does a command that really hangs, which is always stopped.
4. If my command's calm runs disagree on my sample, or between the replays of a smaller one, it's
   called unstable, and no schedule is blamed.
5. The case that I'm shown really failed against calm runs of its own sample, is no larger than the
   one first found, and replays as it was saved. With `--shrink-sample`, its file alone is enough.
6. The tester never deadlocks, whichever calls my command uses on its streams, and leaves none of
   its processes running. It kills none that was there before the run.
7. No calm run is split inside a valid character, between CR and LF, or inside a line of at most
   65,536 bytes.
8. A command whose first calm runs all fail with a complaint, which comes within 2 s of the run's
   end, never gets a PASS.
9. A `--timeout` that I give is the limit that's used. Without one, my command isn't called hung for
   needing one more calm run's time for each cut that it has read, up to 30 s.
10. A smaller sample is only whole lines of mine, in order, and each cut or pause still follows the
    same byte. One that's passed over never costs me the failure that was found.
11. With `--expect`, a command whose whole output differs from my file never gets a PASS.
12. `--save` never replaces my command, or a file that's one of its arguments.

## Other rules

### Calm runs
- Standard error is never compared. A silent nonzero exit is an answer, and so is exit code 0 with
  warnings.
- If every calm run hangs, dies of the same signal or prints more than `--max-output`, there's no
  answer.
- Even a blank line on standard error is a complaint. A command that's refused for complaining gets
  no schedule, also in a replay. Only its exit code and the end of its first run's complaint are
  printed, on standard error.
- After a nonzero exit in one of the first calm runs, standard error is read until it ends, for 2 s
  at most. That wait is neither a hang nor part of the run's length. A later complaint is missed.
  Later calm runs and awkward ones don't wait.
- A sample of up to 65,536 bytes comes in one piece, and so does the last part of a larger one. Every
  other piece ends just after the last line feed in its 65,536 bytes, or else at the last place that
  rule 7 allows. A line's size includes its line feed. A piece only arrives whole in the usual 64 KiB
  pipe.
- An awkward run has the same splits, and its own steps as well. A filter that breaks even at a calm
  split has that in its calm answer, and may pass.

### The expected output
- The file is read once, before any run, and may be empty. The right exit code is still the calm one.
- If the calm answer differs from it, the command fails at once, with no schedule and no case.
- It's only compared with a calm answer. First calm runs that disagree are UNSTABLE even if none
  prints that file, and so is a later one that stops printing it.
- It's the output for the whole sample, and a saved case holds nothing of it.

### Schedules and verdicts
- The search cuts inside UTF-8 characters, between CR and LF, before the last byte, around line ends
  and at every byte. Then come pauses, full pipes, hang-ups and random mixtures. It stops at the
  first failure.
- A schedule has at most 2,048 cuts. If there are more places, the seed picks among them, and "a
  byte at a time" covers only the start of the sample.
- A late start and a full pipe last for `--pause` and two of the slowest calm run.
- Once the reader has left, any exit code is fair, even 0. If the command exits before the reader
  gets to hang up, the run is judged as on an open pipe.
- A crash that a shell wrapper turns into an exit code counts as that exit code.
- An awkward run is stopped, and fails, once it has printed 64 KiB more than the calm answer.
- Each replay of a failure is followed by a calm run. If not every replay fails, 20 more calm runs
  have to agree, and then it's still a FAIL, but is marked intermittent. One that never fails again
  isn't shrunk.
- A schedule is only listed as FAIL after those replays. The shrunk case is replayed in the same
  way, so a command that only drifts during shrinking still ends as UNSTABLE, after that line.

### The time limit
- By default, an awkward run's limit starts at 2 s more than ten of the slowest first calm run. It
  grows by that run's length for each cut or pause that the command has been seen to read up to, and
  by 30 s at most. That's so in the search, in shrinking and in replays.
- A step at byte 0 adds nothing, and nor does one that was given up, a stall, a clog or a hang-up.
  Two steps at any other place count as two.
- Printing only restarts the limit in an awkward run, and only while all of the output is right.
- Input only counts as taken when the tester can write more or pass a step. So a command has one time
  limit for its last fragment and all that's left to do.
- If a command leaves a fragment unread for the whole limit, the schedule's steps no longer wait for
  its reads, and it gets the limit again, as far as that had grown. Each time the limit runs out, the
  pipe is also topped up with whole lines of up to 4,096 bytes, and if any fit, the limit starts
  again. Those smaller pieces move the later splits. A longer line isn't split for this.
- If the tester is held up, as by Ctrl-Z, that counts for at most 100 ms each time, also in the
  length of a calm run.
- While a process waits in `splice`, its output is seen late, and a hang-up lands late. If that holds
  up the tester's last look at a stream, the run is stopped or ended 250 ms later than it would have
  been. If it holds up an offer of more input, the command has twice the limit as well.

### The command's processes
- A run is over when the command has exited and its output has ended, so a process that it leaves
  behind may finish the answer. Any that remain then, or after the wait for a complaint, are killed,
  even daemons.
- A shell may hand the tester children of its own, as in `> >(tee log)`. A process that one of them
  orphans during a run can't be told from the command's, and is killed.
- SIGHUP, SIGINT, SIGQUIT, SIGTERM and SIGXCPU end the tester once it has cleaned up. After another
  fatal signal, such as SIGKILL, what a command that had already exited left behind runs on.
- The command has no controlling terminal. It inherits no descriptor but its three pipes, so an
  argument like `<(…)` doesn't work, and no environment variable whose name starts with `STET_`.

### Shrinking
- A smaller schedule or sample is kept if it fails twice in a row, with any fault. The only step or
  line is never dropped.
- A wait isn't shrunk below 10 ms or the length of a calm run, and is then doubled as a margin.
- The sample is shrunk after the schedule has been shrunk and replayed, unless `--shrink-tries` is 0
  or none of the first replays failed. Even then it's listed, and saved in the case. From the `FAIL:`
  headline on, the report is about that sample.
- Lines are dropped until no single one can go. A cut or a pause goes with the line of the byte
  before it. One at byte 0 stays there, and the other steps keep their numbers.
- Under `--shrink-sample`, a case whose reader hangs up after one or more bytes keeps all of its
  lines and pauses, and uses no tries on them. The report doesn't say why it's whole. No other race
  is allowed for.
- Each smaller sample gets `--runs` first calm runs of its own, for its answer and default time
  limit, also with `--expect`. It's silently passed over if those disagree, give no answer, or have
  another exit code than my sample's. If the tester itself can't go on, it still exits with 2.
- Samples have their own allowance of `--shrink-tries`. Each that's run takes one, even if it's
  passed over. If no line goes, the case isn't replayed again.
- The report lists ten lines of the sample at most, under their own numbers, and 100 bytes of each.
  Line numbers and the number in `and 3 more` have no commas, as in the rest of the report.
- The sample, the expected output, the calm answer and a few awkward outputs are held in memory. So
  are two smaller samples, with their answers and lists of their lines, while the sample is shrunk.

### Saving and replaying
- `--replay` records new calm runs, tries the case up to `--runs` times and doesn't shrink its
  schedule. It refuses a case that was saved for another sample.
- `--save` only goes with `--replay` under `--shrink-sample`. That shrinks the saved case's sample,
  and steps only go with their lines.
- A case has exactly one of `sample_sha256` and `sample_base64`, and neither can be null. The base64
  has to be standard and padded, with no line breaks.
- The replay line that's printed repeats `--timeout` and `--max-output`, and `--expect` if the
  case's calm runs print that file. It's for a POSIX shell, and has `printf` spell any bytes that a
  terminal wouldn't show.
- `--save` only writes once a schedule has failed, and replaces any file that it doesn't have to
  spare. It knows those under any name, and refuses them before any run, with exit code 2.
- Only a regular file that a whole argument names is spared as an argument. A name inside a longer
  one, such as a shell's script text or `--file=x`, isn't looked for.
- A file that holds the same bytes as the sample counts as the sample. A copy of the other files is
  replaced, unless they came through a pipe, and so have no name. An empty file is never taken for a
  copy.
- If the case can't be written, or an argument's file only appears once the command has run, the
  failure is shown but isn't saved, and the exit code is 2.
