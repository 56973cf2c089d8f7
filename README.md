# pipetest

Your filter works on a file, then garbles one line a week in a real pipeline. pipetest finds such
faults, on Linux. It first runs your command calmly on a sample, to learn its answer, which is its
standard output and exit code. Then it tries awkward *schedules*, which feed the sample in fragments,
stall the output or hang up early. If the answer changes or the command hangs, it shrinks the
schedule to a small *case* that you can save and replay.

## Try it

Run these lines in this folder. They build pipetest, and test a filter that has a fault.

    stet release -o out/pipetest
    PATH=$PWD/out:$PATH

    printf 'café au lait\r\nlast line\n' > /tmp/sample.txt
    pipetest --input /tmp/sample.txt --save /tmp/case.json python3 test/filters.py decodes_each_read

That filter decodes each read as UTF-8 by itself, so pipetest says:

    3 calm runs agree: 25 bytes of output, exit code 0
      FAIL  cuts inside multibyte characters (1 step)
    Shrinking...

    FAIL: the answer changed.
      calm     25 bytes of output, exit code 0
      awkward  29 bytes of output, exit code 0
    The outputs part after 3 bytes, in line 1:
      calm     caf\xc3\xa9 au lait\r\nlast...
      awkward  caf\xef\xbf\xbd\xef\xbf\xbd au lait\r\n...
                  ^

    The case has 1 step:
      cut the input after 4 bytes, inside a character
        caf\xc3 | \xa9 au lait\r\nlast ...
    It failed again in 3 of 3 replays.
    Saved. To replay it:
      pipetest --input=/tmp/sample.txt --replay=/tmp/case.json -- python3 test/filters.py decodes_each_read

A sound filter passes that case, and all the other schedules too:

    pipetest --input /tmp/sample.txt --replay /tmp/case.json cat
    pipetest --input /tmp/sample.txt sh -c 'tr a-z A-Z | sort'

Options come before the command, and `pipetest --help` lists them. The command is run dozens of
times, with your rights, so it has to be safe to repeat.

| Exit code | What it means |
|-|-|
| 0 | PASS. No schedule showed a fault, though another one still might. |
| 1 | FAIL. A schedule changed the answer or made the command crash or hang, or the calm output isn't the expected one. |
| 2 | An option is wrong, a file can't be read or saved, or the command has no calm answer. |
| 3 | UNSTABLE. The calm runs disagree, so no schedule is blamed. |
| 101 | The report can't be written, as on a full disk. This only replaces 0, so a FAIL still gives 1. |

## When you need more

**To make a case for a bug report,** add `--shrink-sample`. It also drops the lines of the sample
that the failure doesn't need, and saves the rest in the case, which then replays without `--input`.
They're in its file as base64, so look at them before you share it. Without the option, a case holds
only the sample's checksum.

**To give the right output,** name a file that holds it with `--expect`. Calm runs use a pipe too, so
a filter that's wrong on every pipe can otherwise pass.

**If your command is meant to reject its sample,** redirect its standard error, as in
`sh -c 'python3 -m json.tool 2>&1'`. A command that fails with a complaint in every calm run looks
like a mistyped script name, so it has no calm answer.

**If your command is slow,** give a longer `--timeout`. A command has hung once it goes for that long
without taking input, printing more of the calm answer or finishing. By default a calm run has 30 s,
and an awkward run's limit is worked out from the calm ones.

**If a case with a hang-up sometimes passes,** search again with `--shrink-sample`. Without it, such
a case may lose its pause, and then pass on a busy machine.

**To edit a case,** change the steps in its JSON file. Places are in bytes, and waits in milliseconds.

| Step | What the tester does |
|-|-|
| `{"cut":4}` | It writes up to byte 4, and no more until the command has read that. |
| `{"pause":[4,200]}` | It does the same, and then waits 200 ms. |
| `{"stall":[4,200]}` | It stops reading for 200 ms after 4 bytes of output. |
| `{"clog":[4096,200]}` | It starts with the output pipe full but for 4,096 bytes, and reads nothing for 200 ms. The room comes in whole pages, so less than 4,096 bytes is none. |
| `{"hang_up":4}` | It closes the reading end after 4 bytes of output. |

NOTES.md has the finer rules.

## What's proved

- **A wrong answer never passes.** On an open pipe, a run passes if and only if it gives the calm
  answer. With `--expect`, every run of a command that passes printed your file, as far as it was
  read. A hang never passes.
- **A broken pipe isn't held against you.** Once the reader has left, your command may exit or die of
  SIGPIPE, if its output was right until then. The reader only leaves where the schedule says.
- **A PASS is earned.** Every planned schedule, or the saved one, was run and had no fault, and
  there's always at least one. A command whose first calm runs all fail with a complaint gets no PASS.
- **A script can trust the exit code.** Once the options are accepted, it's 0 only for a PASS, and 1
  only for a FAIL.
- **No schedule is blamed if calm runs of your sample disagree,** whether those are the first ones or
  the ones that check a failure.
- **Your sample is written in order,** with nothing skipped or repeated, and no write runs past a cut.
  Unless a step says so, the tester never chooses to split a valid character, a CR and its LF, or a
  line of up to 65,536 bytes.
- **Your command gets its time.** It's only called hung once the time limit has passed since it last
  made progress, and the tester's own waits don't count. A `--timeout` that you give is that limit.
- **The case that you're shown really failed.** It has no more steps than the schedule that first
  failed, and waits for no longer in all. It's the one whose replays are reported, and its JSON reads
  back as the same case.
- **A smaller sample is whole lines of yours,** in order, and each cut or pause follows the same byte.
  It failed twice against its own calm runs. One that's passed over never costs you the failure.
- **The tester cleans up.** After a run, it goes on killing until the system lists none of its
  children but those from before the run, which it spares. If it can't, there's no verdict.

## What's only tested

The proofs stop at the system's calls, and assume that a read only appends to its buffer. They also
stop between the tester's threads. So these things are only tested, mostly on real processes:

- Your command gets its arguments and its pipes, and its output, exit code and complaints reach the
  verdict. It's checked on every run that the reader only left at one of that run's hang-ups.
- A write arrives whole. Cuts, stalls, clogs and hang-ups land where the schedule says, and a slow
  starter meets them.
- A hang or a flood is stopped in time, no process is left behind, and suspending the tester isn't
  taken for a hang.
- The tester never deadlocks, even if your command locks a pipe by waiting in `splice`. It can't free
  a pipe that's locked by a process which it can't kill.
- The schedules find common faults, a case gets small, and a saved case is written and fails again.
  A fault that depends on timing can still give a case that sometimes passes.
- `--save` refuses to overwrite your sample, the expected output, the replayed case, your command or
  a file that's one of its arguments.
- The report, the replay line and exit codes 2, 3 and 101 are right.

Only the compiler's checks keep the tester from writing any file but the `--save` one, and off the
network. Nothing enforces that as it runs, because Stet only lets threads pass a pipe in a program
that may edit any file and listen anywhere.
