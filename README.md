# pipetest

Your filter works on a file, then garbles one line a week in a real pipeline. pipetest feeds it a
sample in awkward fragments, stalls its output and hangs up early. If the answer changes or the
command hangs, it shrinks the schedule to a small case that you can save and replay. It's for Linux.

## Try it

    stet release -o out/pipetest
    PATH=$PWD/out:$PATH

    printf 'café au lait\r\nlast line\n' > /tmp/sample.txt
    pipetest --input /tmp/sample.txt --save /tmp/case.json python3 test/filters.py decodes_each_read

That filter decodes each read as UTF-8 by itself, so pipetest says:

    3 calm runs agree: 25 bytes of output, exit code 0
      FAIL  cuts inside multibyte characters (1 step)
    Shrinking...

    FAIL: the answer changed.
      calm     25 bytes of output, exit code 0
      awkward  29 bytes of output, exit code 0
    The outputs part after 3 bytes, in line 1:
      calm     caf\xc3\xa9 au lait\r\nlast...
      awkward  caf\xef\xbf\xbd\xef\xbf\xbd au lait\r\n...
                  ^

    The case has 1 step:
      cut the input after 4 bytes, inside a character
        caf\xc3 | \xa9 au lait\r\nlast ...
    It failed again in 3 of 3 replays.
    Saved. To replay it:
      pipetest --input=/tmp/sample.txt --replay=/tmp/case.json -- python3 test/filters.py decodes_each_read

Replay the case on a sound filter, or give one all the schedules:

    pipetest --input /tmp/sample.txt --replay /tmp/case.json cat
    pipetest --input /tmp/sample.txt sh -c 'tr a-z A-Z | sort'

Options come before the command, and `pipetest --help` lists them. The command is run dozens of
times, with your rights, so it has to be safe to repeat.

`--save` won't overwrite the sample, the command's own program, or a regular file that a whole
argument of the command names, under any name. pipetest says so before any run, and exits with 2. A
name inside a longer argument, such as a shell's script text or `--file=x`, isn't looked for.

| Exit code | Verdict |
|-|-|
| 0 | PASS: no schedule showed a fault |
| 1 | FAIL: one changed the output or the exit code, or made the command crash or hang. Or the calm output isn't the one in `--expect` |
| 2 | A wrong option, a file that can't be read or saved, or a command that has no calm answer |
| 3 | UNSTABLE: calm runs disagree, so no schedule is blamed |

## A case for a bug report

A case only replays with the sample that it was found on. `--shrink-sample` also drops the lines that
the failure doesn't need, and saves those that are left in the case:

    { seq 2000; echo café; seq 999; } > /tmp/log.txt
    pipetest --input /tmp/log.txt --shrink-sample --save /tmp/small.json python3 test/filters.py decodes_each_read

From the `FAIL:` headline on, the report is about the small sample. It ends:

    The sample has 1 line (6 bytes), down from 3,000 lines (12,787 bytes):
      line 2001: caf\xc3\xa9\n
    The case has 1 step:
      cut the input after 4 bytes, inside a character
        caf\xc3 | \xa9\n<end>
    It failed again in 3 of 3 replays.
    Saved. To replay it:
      pipetest --replay=/tmp/small.json -- python3 test/filters.py decodes_each_read

That case needs no `--input`, and refuses one with other bytes. Its file has the sample as base64, so
look at those lines before you share it. To get them out:

    python3 -c 'import base64, json, sys; sys.stdout.buffer.write(base64.b64decode(json.load(sys.stdin)["sample_base64"]))' < /tmp/small.json > /tmp/small.txt

- Only whole lines are dropped, until no single one can go. A long line isn't shortened.
- If the reader hangs up after one or more bytes, the case keeps all of its lines and pauses. That
  hang-up races with the command, and with less to do the command could finish first by chance. This
  is the only race that's allowed for. A fault that depends on timing in another way can still
  shrink to a case that sometimes passes, and a case that was chancy when it was found stays so. No
  number of replays proves one steady.
- A cut or a pause stays just after the same byte, and goes if that byte's line does. One at byte 0
  stays there, and the other steps keep their numbers. The only line or step is never dropped.
- Each smaller sample gets `--runs` calm runs, for its own answer and default time limit. It's kept if
  the case then fails twice in a row, with any fault. It's silently passed over if those calm runs
  disagree, give no answer, or have another exit code than your sample's.
- Samples have their own allowance of `--shrink-tries`. If your command hangs on some of them, as it
  may without a header, a `--timeout` saves waiting 30 s for each of those calm runs.
- With `--replay`, it shrinks a saved case's sample, and steps only go with their lines. `--save` can
  then write the small case to another file.

Without the option, a case has only the sample's checksum, and none of its bytes.

## Calm runs

The answer is the standard output and exit code that the first, calm runs agree on. Standard error is
never compared.

If those runs agree on an exit code other than 0, and each wrote anything to standard error, there's
no calm answer, whatever they printed. That's what a mistyped script name looks like. pipetest then
tries no schedule, saves nothing and exits with 2, also for a replay. It prints only the exit code and
the end of the complaint, on standard error. A silent nonzero exit, as from a search that finds
nothing, is an answer, and so is exit code 0 with warnings.

A logger may pass a complaint on after the command has exited. So if one of those runs ends with a
nonzero exit code and its standard error is still open, a complaint within the next 2 s counts. A
later one is missed, and the silence is taken for an answer. That wait is neither a hang nor part of
the run's length. A smaller sample's calm runs have it too.

To test a command that's meant to reject its sample, redirect its standard error. `2>&1` makes the
message part of the answer, and `2>/dev/null` leaves it out:

    pipetest --input /tmp/sample.txt sh -c 'python3 -m json.tool 2>&1'

A calm run is fed through a pipe too. A sample of up to 65,536 bytes comes in one piece, and so does
the last part of a larger one. Every other piece ends just after the last line feed in its 65,536
bytes. If they have none, it ends at the last place that's neither inside a valid UTF-8 character nor
between CR and LF. An awkward run has the same splits, and its own steps as well.

A filter that breaks even at a calm split has that in its calm answer, and may pass. If yours needs
several lines or a longer one in each read, try a sample that fits in one piece.

## Giving the right output

A filter that's wrong on every pipe can pass too, such as one that takes its input's size from
`fstat`. Calm runs don't use a file, because sound commands such as `wc` and `gzip` answer
differently on one. So give `--expect` a file with the exact bytes that yours should print, which may
be none. This filter only works on a file:

    echo 'if [ -f /dev/stdin ]; then cat; fi' > /tmp/filter.sh
    sh /tmp/filter.sh < /tmp/sample.txt > /tmp/right.txt
    pipetest --input /tmp/sample.txt --expect /tmp/right.txt sh /tmp/filter.sh

It fails at once, with exit code 1:

    3 calm runs agree: 0 bytes of output, exit code 0

    FAIL: even a calm run gives the wrong output.
      expected  25 bytes of output
      calm      0 bytes of output, exit code 0
    The outputs part after 0 bytes, in line 1:
      expected  caf\xc3\xa9 au lait\r\nl...
      calm      <end>
                ^
    No schedule was tried, so there's no case to save.

If the calm runs do print those bytes, pipetest says `That's the expected output.` and goes on with
the search or the replay. The right exit code is still the calm one.

- The file is read once, before any run. If it can't be read, or `--save` would overwrite it,
  pipetest exits with 2.
- A saved case holds nothing of the file, so the replay line repeats the option.
- The file is the output for your whole sample. Under `--shrink-sample`, a smaller one still goes by
  its own calm runs, and the replay line leaves the option out if they print something else. Then
  check your fix on the whole sample too.

## Schedules

A schedule is a list of steps. A saved case has them as JSON, which you can edit, beside the sample or its
checksum. Places are in bytes, and waits in milliseconds.

| Step | What the tester does |
|-|-|
| `{"cut":4}` | Writes up to byte 4, and no more until it sees that the command has read that |
| `{"pause":[4,200]}` | The same, and then waits 200 ms |
| `{"stall":[4,200]}` | Stops reading for 200 ms after 4 bytes of output |
| `{"clog":[0,200]}` | Starts with the output pipe full but for 0 bytes, and reads nothing for 200 ms, so even a short answer meets a full pipe |
| `{"hang_up":4}` | Closes the reading end after 4 bytes of output |

It cuts inside UTF-8 characters, between CR and LF, before the last byte, around line ends and at
every byte. Then come pauses, full pipes, hang-ups and random mixtures, which `--seed` varies. It
stops at the first failure. NOTES.md has the finer rules.

## The time limit

A command has hung once it goes for the time limit without taking input, printing more of the calm
answer or finishing. Input only counts as taken when the tester can write more or pass a step. So if
the calm runs need longer than the limit for their last piece, pipetest exits with 2.

A `--timeout` that you give is the limit in every run, and never grows. Without one, a calm run has
30 s, and an awkward run goes by the slowest of the first calm runs:

- The limit starts at 2 s more than ten of that calm run.
- It grows by the length of that calm run for each cut or pause that the command has been seen to
  read up to in this run, and by 30 s at most. So a filter may queue its fragments, and work through
  them afterward. A larger backlog needs a longer `--timeout`.
- Steps that are still to come add nothing, and nor do those that were given up because the command
  was overdue, which means that it left a fragment unread for the whole limit. Stalls, clogs and
  hang-ups add nothing either. So an early hang is found sooner than one after many fragments.

The rule is the same in the search, in shrinking and in replays. A smaller sample goes by its own
calm runs.

A command that doesn't finish a piece of a large sample within the limit may only be slow. So it's
offered smaller pieces of whole lines, and the limit starts again if any fit. That only works for
lines of up to 4,096 bytes, since a calm run won't split a longer one to make it fit. A slow reader
of longer lines needs a longer `--timeout`.

## What's proved

The verdict:
- On an open pipe, a run passes if and only if it has the calm output and exit code. After the
  reader has left, it passes if and only if what was read was right, and the command exited or died
  of SIGPIPE. A hang never passes.
- The reader only counts as having left if it closed the pipe, at a place where the schedule has a
  hang-up, and the command wasn't seen to have exited. So a schedule with no hang-up passes nothing
  but the whole calm answer.
- A calm answer is only recorded if all the first calm runs gave it, and a calm run has no steps. A
  smaller sample whose first calm runs disagree has no answer, and is passed over.
- A schedule is only blamed after further calm runs, and never if one of those disagrees.
- No calm answer is recorded if the first calm runs all fail with a complaint, and no other command
  is refused for complaining. After a nonzero exit in one of them, the reader of standard error is
  given 2 s more, which aren't counted in the run's length.
- A command only passes once every planned schedule, or the saved one, has been run and had no
  fault. There's always at least one. Once the options are accepted, the tester exits with 0 only
  for that, and with 1 only if a schedule failed or the calm output isn't the expected one.
- With `--expect`, a command only passes if every run printed just the bytes that were read from that
  file, or the start of them if the reader left. They're read before any run. If the first calm runs
  agree on any other output, there's no search and nothing is saved.

The input:
- Each write to the command carries on through the sample from where the last one ended, and the
  writer only signals the end of input once all of it is written.
- No write runs past a cut or a pause, even if only part of it goes in. Such a step is only passed
  once the pipe was seen to be empty, unless the command has been overdue (see "The time limit").
  Nothing is written during a pause.
- The pieces are chosen as "Calm runs" says. No piece ends inside a valid character, between CR and
  LF, or inside a line of at most 65,536 bytes, and that includes the smaller ones that a command is
  offered once it's overdue. Each write offers all up to the piece's end or the schedule's next step,
  and one of over 4,096 bytes only begins a piece if the pipe was seen to be empty.

The time limit:
- In every run it's the `--timeout` that's given. Without one, it's 30 s in a calm run, and in an
  awkward one it's worked out as "The time limit" says, from the slowest of the first calm runs. The
  search, shrinking and replays all have the same rule.
- A limit that grows does so for each cut or pause past byte 0 that's passed before the command has
  been overdue, and for nothing else. Those are only passed once the pipe was seen to be empty.

The output, and the end of a run:
- The reader throws away just as many bytes as the tester wrote to clog the pipe. The output that it
  hands on is all that was read after those, and nothing else. No read goes past a stall, or is made
  during one.
- A run's exit code or signal is the one that the system gave, and it only has one once the output
  has ended or the reader has left.
- A run is only called hung once the time limit, as far as it has grown, has passed since the last
  write, cut, pause, stall or hang-up. In an awkward run, printing more of the calm answer restarts
  the limit too, but no byte of that answer counts twice.
- An overdue command gets one more chance. Each further one uses up some input or a step. If the
  offer of more input is held up, the command has twice the limit. It's never waited for more than
  250 ms past that.
- After a run, the tester goes on killing until the system lists no children but those that it had
  before the run, which it spares. If that takes too long, there's no verdict.
- The thread that keeps the time limit doesn't start the command, and never asks to read, write or
  close one of its pipes. Each of those jobs has a thread of its own, since Linux holds up even a
  nonblocking call on a pipe while the command waits on it in `splice`.

The case:
- Until its sample is shrunk, the case comes from a schedule that failed, by nothing but dropping
  steps, shortening waits and turning pauses into cuts. No step moves, and no wait grows.
- The replays that are reported are runs of that case. It's the one that's turned into JSON for
  `--save`, and that JSON decodes to the same case. Writing it to the file is only tested.

A smaller sample:
- It's one or more whole lines of yours, in order, under their own numbers. Each of its steps is one
  that the case had, and a cut or a pause follows the same byte. There's at least one step, and
  neither the number of steps nor their total wait grows.
- It's only kept once it has failed twice against calm runs of its own bytes, which had your
  sample's exit code. That doesn't prove that it will fail again.
- Trying smaller samples never ends the tester, unless a run can't be carried out or is interrupted.
  If none is kept, the failure is reported as it was. The last one that's kept is replayed, and if
  its calm runs disagree then, no case is shown or saved.
- The small case holds just those bytes and steps, and a replay runs what its case holds.

## What's only tested

The proofs stop at the system's calls. They assume that a read only appends to its buffer, and it's
checked on every call that one which gives no count adds nothing. What Linux does with those calls is
only tested, on real processes, by the scripts in test/: that the command gets its arguments and is
joined to the right pipes, that a piece arrives whole (which needs the usual 64 KiB pipe), that
cuts, stalls and hang-ups land where the schedule says, and that no process is left behind.

The proofs also stop between threads. They cover what each one posts and what it makes of the others'
news, but that the news, the output and the exit code get across is only tested. It's checked on
every run that the reader only left at one of that run's hang-ups. That the tester never deadlocks is
tested with each stream locked in `splice`. It can't free a pipe that's locked by a process which it
can't kill, such as a server that the command passed the pipe to.

Also only tested, there or on fake pipes in simulated time: that a clog leaves the right room, that
a complaint is noticed, even a late one, that a hang or a flood is noticed in time, that suspending
the tester isn't taken for a hang or a slow command, and that the tester finishes.

The choice of schedules, that a slow starter meets their waits, how small a shrunk case or sample
gets, that a step only goes with its line, that a hang-up keeps its lines and pauses, that a saved
case fails again, the checks on it, that `--save` spares the sample, the replayed case, the expected
output and the command's files, exit codes 2 and 3, the replay line and the wording of the report
are only tested too. A PASS means that these schedules found no fault, and not that none could.
