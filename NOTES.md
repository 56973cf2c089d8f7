# Notes

## Open questions about the spec
None.

## Rules that must always hold
1. My command gets exactly the bytes of my sample, in order, however they're cut.
2. My command isn't blamed for dying of a broken pipe after the reader left.
3. A wrong or partial answer on an open pipe never passes, even if my command reports success. Nor
   does a command that really hangs, which is always stopped.
4. If my command's calm runs disagree on my sample, or between the replays of a smaller one, it's
   called unstable, and no schedule is blamed.
5. The case that I'm shown really failed against calm runs of its own sample, is no larger than the
   one first found, and replays as it was saved. With `--shrink-sample`, its file alone is enough.
6. The tester never deadlocks, whichever calls my command uses on its streams, and leaves none of
   its processes running. It kills none that was there before the run.
7. No calm run is split inside a valid character, between CR and LF, or inside a line of at most
   65,536 bytes.
8. A command whose first calm runs all fail with a complaint, which comes within 2 s of the run's
   end, never gets a PASS.
9. A `--timeout` that I give is the limit that's used. Without one, my command isn't called hung for
   needing one more calm run's time for each cut that it has read, up to 30 s.
10. A smaller sample is only whole lines of mine, in order, and each cut or pause still follows the
    same byte. One that's passed over never costs me the failure that was found.
11. With `--expect`, a command whose whole output differs from my file never gets a PASS.
12. `--save` never replaces my command, or a file that's one of its arguments.

## Other rules
- Calm runs use a pipe, and never a file, on which sound commands such as `wc` and `gzip` answer
  differently. So without `--expect`, a filter that's wrong on every pipe can pass.
- `--expect` is only compared with a calm answer. First calm runs that disagree are UNSTABLE even if
  none prints that file, and so is a later one that stops printing it.
- Once the reader has left, any exit code is fair, even 0.
- A run is over when the command has exited and its output has ended, so a process that it leaves
  behind may finish the answer. Any that remain then, or after the wait for a complaint, are killed,
  even daemons.
- A shell may hand the tester children of its own, as in `> >(tee log)`. They're left alone, but a
  process that one of them orphans during a run can't be told from the command's, and is killed.
- SIGHUP, SIGINT, SIGQUIT, SIGTERM and SIGXCPU end the tester once it has cleaned up. After another
  fatal signal, such as SIGKILL, what a command that had already exited left behind runs on.
- The command has no controlling terminal. It inherits no descriptor but its three pipes, so an
  argument like `<(…)` doesn't work, and no environment variable whose name starts with `STET_`.
- A run has hung when the command takes no input and doesn't finish for the time limit. In an
  awkward run, printing more of the calm answer restarts that clock, as long as all of the output is
  right. No other printing does. The tester's own pauses and stalls don't count. If the tester is
  held up, as by Ctrl-Z, that counts for at most 100 ms each time, also in the length of a calm run.
- The tester can only see whether the input pipe is empty, so input only counts as taken when it can
  write more or pass a step. A command has one time limit for its last fragment and all that's left
  to do. If it needs longer in every calm run, as a slow shell `read` loop may, the tester exits
  with 2, and it needs a longer `--timeout`.
- A cut or a pause at byte 0, such as a late start, takes no read, so the default limit doesn't grow
  for it. Two steps at any other place count as two.
- If a command leaves a fragment unread for the whole time limit, the schedule's steps no longer
  wait for its reads, and it gets the time limit again, as far as that had grown. Each time the
  limit runs out, the pipe is also topped up with whole lines of up to 4,096 bytes, and if any fit,
  the limit starts again. Those smaller pieces move the later splits. A longer line isn't split for
  this (rule 7), so a slow reader of those needs a longer `--timeout`.
- While a process waits in `splice`, Linux lets nobody else read, write or close that pipe. So its
  output is seen late, and a hang-up lands late. If that holds up the tester's last look at a stream,
  the run is stopped or ended 250 ms later than it would have been.
- A line's size includes its line feed.
- A late start and a full pipe last for `--pause` and two of the slowest calm run, so that a slow
  starter meets them.
- A schedule has at most 2,048 cuts. If there are more places, the seed picks among them, and "a
  byte at a time" covers only the start of the sample.
- If every calm run hangs, dies of the same signal or prints more than `--max-output`, there's no
  answer, and the tester exits with 2.
- Even a blank line on standard error is a complaint. The one that's shown is the first run's.
- The wait for a late complaint goes on until standard error ends, even once some of it has come.
  Later calm runs, which only check the answer, don't wait, and nor do awkward ones.
- An awkward run is stopped, and fails, once it has printed 64 KiB more than the calm answer.
- If the command exits before the reader gets to hang up, the run is judged as on an open pipe.
- A crash that a shell wrapper turns into an exit code counts as that exit code.
- Each replay of a failure is followed by a calm run. If not every replay fails, 20 more calm runs
  have to agree, and then it's still a FAIL, but is marked intermittent. One that never fails again
  isn't shrunk.
- A schedule is only listed as FAIL after those replays. The shrunk case is replayed in the same
  way, so a command that only drifts during shrinking still ends as UNSTABLE, after that line.
- A smaller schedule is kept if it fails twice in a row, with any fault. A wait isn't shrunk below
  10 ms or the length of a calm run, and is then doubled as a margin.
- The sample is shrunk after the schedule has been shrunk and replayed, unless `--shrink-tries` is 0
  or none of the first replays failed. Even then it's listed, and saved in the case.
- Under `--shrink-sample`, a case that keeps its lines and pauses for a hang-up's sake uses no tries
  on them. It's listed and saved like any other, and the report doesn't say why it's whole.
- Each smaller sample that's run takes one try, even if it's passed over. One that would leave no
  line or no step isn't run. If no line goes, the case isn't replayed again.
- `--expect` doesn't hold back `--shrink-sample`. A smaller sample goes by its own calm runs.
- A smaller sample whose calm runs all hang, die, flood or complain is passed over. If the tester
  itself can't go on, as when it can't start the command, it still exits with 2.
- The report lists ten lines of the sample at most, and 100 bytes of each. Line numbers and the
  number in `and 3 more` have no commas, as in the rest of the report.
- `--replay` records new calm runs, tries the case up to `--runs` times and doesn't shrink its
  schedule. It refuses a case that was saved for another sample.
- A case has exactly one of `sample_sha256` and `sample_base64`, and neither can be null. The base64
  has to be standard and padded, with no line breaks.
- The replay line that's printed repeats `--timeout` and `--max-output`, and `--expect` if the
  case's calm runs print that file. It's for a POSIX shell, and has `printf` spell any bytes that a
  terminal wouldn't show.
- `--save` only writes once a schedule has failed, and replaces any file there but the sample, the
  replayed case, the expected output and the command's files. A file that holds the same bytes as the
  sample counts as the sample. A copy of the others is replaced, unless they came through a pipe, and
  so have no name. An empty file is never taken for a copy.
- If an argument's file only appears once the command has run, `--save` spares it too. The failure is
  shown, but isn't saved, and the exit code is 2.
- `--save` only goes with `--replay` under `--shrink-sample`.
- The sample, the expected output, the calm answer and a few awkward outputs are held in memory. So
  are two smaller samples, with their answers and lists of their lines, while the sample is shrunk.
