# pipetest

Your filter works on a file, then garbles one line a week in a real pipeline. pipetest feeds it a
sample in awkward fragments, stalls its output and hangs up early. If the answer changes or the
command hangs, it shrinks the schedule to a small case that you can save and replay. It's for Linux.

## Try it

    stet release -o out/pipetest
    PATH=$PWD/out:$PATH

    printf 'café au lait\r\nlast line\n' > /tmp/sample.txt
    pipetest --input /tmp/sample.txt --save /tmp/case.json python3 test/filters.py decodes_each_read

That filter decodes each read as UTF-8 by itself, so pipetest says:

    3 calm runs agree: 25 bytes of output, exit code 0
      FAIL  cuts inside multibyte characters (1 step)
    Shrinking...

    FAIL: the answer changed.
      calm     25 bytes of output, exit code 0
      awkward  29 bytes of output, exit code 0
    The outputs part after 3 bytes, in line 1:
      calm     caf\xc3\xa9 au lait\r\nlast...
      awkward  caf\xef\xbf\xbd\xef\xbf\xbd au lait\r\n...
                  ^

    The case has 1 step:
      cut the input after 4 bytes, inside a character
        caf\xc3 | \xa9 au lait\r\nlast ...
    It failed again in 3 of 3 replays.
    Saved. To replay it:
      pipetest --input=/tmp/sample.txt --replay=/tmp/case.json -- python3 test/filters.py decodes_each_read

Replay the case on a sound filter, or give one all the schedules:

    pipetest --input /tmp/sample.txt --replay /tmp/case.json cat
    pipetest --input /tmp/sample.txt sh -c 'tr a-z A-Z | sort'

Options come before the command, and `pipetest --help` lists them. The command is run dozens of
times, with your rights, so it has to be safe to repeat.

| Exit code | Verdict |
|-|-|
| 0 | PASS: no schedule showed a fault |
| 1 | FAIL: one changed the output or the exit code, or made the command crash or hang |
| 2 | A wrong option, a file that can't be read or saved, or a command that has no calm answer |
| 3 | UNSTABLE: calm runs disagree, so no schedule is blamed |

## Calm runs

The answer is the standard output and exit code that the first, calm runs agree on. Standard error is
never compared.

If those runs agree on an exit code other than 0, and each wrote anything to standard error, there's
no calm answer, whatever they printed. That's what a mistyped script name looks like. pipetest then
tries no schedule, saves nothing and exits with 2, also for a replay. It prints only the exit code and
the end of the complaint, on standard error. A silent nonzero exit, as from a search that finds
nothing, is an answer, and so is exit code 0 with warnings.

To test a command that's meant to reject its sample, redirect its standard error. `2>&1` makes the
message part of the answer, and `2>/dev/null` leaves it out:

    pipetest --input /tmp/sample.txt sh -c 'python3 -m json.tool 2>&1'

A calm run is fed through a pipe too. A sample of up to 65,536 bytes comes in one piece, and so does
the last part of a larger one. Every other piece ends just after the last line feed in its 65,536
bytes. If they have none, it ends at the last place that's neither inside a valid UTF-8 character nor
between CR and LF. An awkward run has the same splits, and its own steps as well.

One limit remains: a filter that breaks even at a calm split has that in its calm answer, and may
pass. If yours needs several lines or a longer one in each read, try a sample that fits in one piece.

## Schedules

A schedule is a list of steps. A saved case has them as JSON, which you can edit, beside the sample's
checksum. Places are in bytes, and waits in milliseconds.

| Step | What the tester does |
|-|-|
| `{"cut":4}` | Writes up to byte 4, and no more until it sees that the command has read that |
| `{"pause":[4,200]}` | The same, and then waits 200 ms |
| `{"stall":[4,200]}` | Stops reading for 200 ms after 4 bytes of output |
| `{"clog":[0,200]}` | Starts with the output pipe full but for 0 bytes, and reads nothing for 200 ms, so even a short answer meets a full pipe |
| `{"hang_up":4}` | Closes the reading end after 4 bytes of output |

It cuts inside UTF-8 characters, between CR and LF, before the last byte, around line ends and at
every byte. Then come pauses, full pipes, hang-ups and random mixtures, which `--seed` varies. It
stops at the first failure. NOTES.md has the finer rules.

## What's proved

- On an open pipe, a run passes if and only if it has the calm output and exit code. After the
  reader has left, it passes if and only if what was read was right, and the command exited or died
  of SIGPIPE. A hang never passes.
- Each write to the command carries on through the sample from where the last one ended, and the
  writer only signals the end of input once all of it is written.
- The pieces are chosen as "Calm runs" says. No piece ends inside a valid character, between CR and
  LF, or inside a line of at most 65,536 bytes, and that includes the smaller ones that a command is
  offered once it's overdue (NOTES.md). Each write offers all up to the piece's end or the schedule's
  next step, and one of over 4,096 bytes only begins a piece if the pipe was seen to be empty.
- No calm answer is recorded if the first calm runs all fail with a complaint, and no other command
  is refused for complaining.
- A calm answer is only recorded if all the first calm runs gave it. A schedule is only blamed after
  the calm runs were checked again, and never if a check found one that disagrees.
- The search only passes a command after as many attempts as there are schedules, none of which had
  a fault.
- Shrinking never adds to the number of steps, and a case's JSON decodes to the same case.
- A run makes no blocking read or write on the command's pipes.

## What's only tested

The proofs take a run's record as given. Making that record is only tested, on real processes, by the
scripts in test/: that a piece arrives whole (which needs Linux's usual 64 KiB pipe), that cuts, stalls
and hang-ups land where the schedule says, that a complaint is noticed, that a hang is told from a
slow command, that the tester always finishes, and that no process is left behind.

The choice of schedules, how small a shrunk case gets, the checks on a saved case, the tester's exit
codes and the wording of the report are only tested too. A PASS means that these schedules found no
fault, and not that none could.
