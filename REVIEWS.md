# Reviews

Bugs 1 to 4 below have been fixed since, and so has `--save` replacing the filter. The other gaps
remain.

## 2027-01-06, at b75c966

I tried 13 standard filters on a 650 KB sample; empty, one-byte and binary samples; faulty filters,
with `--shrink-sample` and replays; `--save` against `--expect` by links, descriptors and odd paths;
slow and named pipes as files; odd names and durations in the replay line; extreme steps in a case;
floods, a stopped command, `nohup` and a closed input; and pipetest on itself. I found two bugs.

### Bug 1: the tester deadlocks on a sound filter that uses `splice`

This `relay.py` copies its input to its output through a socket, as a client of a local service may.
In a shell's pipeline its output is right, also with a slow writer or a slow reader.

    import os, socket
    a, b = socket.socketpair()
    if os.fork() == 0:
        os.dup2(a.fileno(), 1)
        os.execvp("cat", ["cat"])
    a.close()
    while os.splice(b.fileno(), 1, 65536): pass

Run:

    printf 'a\nb\n' > sample
    timeout -s INT 60 pipetest -i sample --timeout 1s python3 relay.py

**Right:** PASS, which it gets with `recv` and `write` in place of `splice`. SPEC.md and rule 6 of
NOTES.md say that the tester never deadlocks.

**Seen,** in 4 tries of 4: the calm runs agree, and then the tester sticks within the first three
schedules. It had no verdict after a minute, despite `--timeout 1s`. `ps` showed it in state D, in
`anon_pipe_read`. SIGINT took 10 s more to end it, with "the grace period after a signal ran out".

Nor is a command stopped if it really hangs in `splice` (rules 10 and 11). One that splices from a
silent socket to its output ran until its own 12 s alarm in each calm run, under `--timeout 1s`. So
did one that splices a 650 KB input to a socket that nobody reads.

### Bug 2: `--shrink-sample` turns a repeatable hang-up failure into a case that often passes

This `mid.sh` aborts whenever it meets a broken pipe after its first line:

    trap '' PIPE
    n=
    while read -r l; do echo "$l" || { [ "$n" ] && kill -ABRT $$; exit; }; n=1; done

Run:

    seq 3000 > sample
    pipetest -i sample --shrink-sample --save case sh mid.sh
    for i in $(seq 20); do pipetest --replay case sh mid.sh > /dev/null; printf $?; done

**Right:** every replay exits with 1. SPEC.md promises "a small repeatable case". Without the option,
the saved cases failed in 100 replays of 100. And there is a small one, which failed in 20 of 20:
`{"sample_base64":"MQoyCg==","steps":[{"pause":[2,50]},{"hang_up":1}]}`.

**Seen,** in 8 searches of 8, five of them with `--pause 50ms`: the saved case has 10 to 16 lines and
one step, and the unmended filter gets a PASS in 9 to 17 of its 20 replays. So a user would take a
fix that does nothing for a good one. Seven of the reports said that it failed again in 0 or 1 of 3
replays, which marks this steady fault as intermittent. The other said 3 of 3, with no warning, and
its case then passed 13 times in 20. The same filter in Python did likewise.

### Gaps for the owner to decide

I saw each of these. They follow from the rules as written, but could hurt a user.

- With `--expect` and `--shrink-sample`, the replay line usually drops `--expect` (the open question
  in NOTES.md). Then `true`, as the "fix", gets a PASS. README.md warns of it, but the report doesn't.
- After `cat right | pipetest --expect /dev/stdin --save …`, the replay line has
  `--expect=/dev/stdin`. With no input, as in CI, it tells `true` "That's the expected output." and
  passes it. So does `cat sample | pipetest -i - --expect /dev/stdin true`.
- Without `--expect`, a filter that prints nothing on any pipe gets a PASS.
- A filter that dies of SIGSEGV on a broken pipe fails by itself, but passes in `sh -c '…; exit $?'`.
- One that retries a broken pipe forever passes if a wrapper starts it in the background and exits.
- `--save filter.py python3 filter.py` replaces the filter's own source with the case.
- A calm run that's printing steadily is still stopped at the time limit, with exit code 2.
- If a fault needs over 4,096 bytes, `--shrink-sample` may use all 300 tries. On 20,000 lines,
  `ignores_short_writes` of test/filters.py took 344 s on a busy machine, with no sign of progress.
  Interrupting it loses the failure that was found, since nothing has been shown or saved yet.
- If the report can't be written, as on a full disk, the exit code is 101, which README.md lacks.

## 2027-01-07, at 17f0593

I looked where the last review didn't. I tried what the command inherits (variables, limits, signal
masks, odd arguments); few descriptors, and 3,000 runs with 64 of them; Node filters; wrappers that
log standard error, start a session or signal their group or parent; a leftover whose main thread has
exited; samples of up to 2.3 GB and a 160 MB case; a late hang and a slow first run; removing
pipetest while it runs; and whether cases repeat without `--shrink-sample`. I found two more bugs. The
two above are still open, as no code has changed since.

### Bug 3: a command that always fails with a complaint gets a PASS if it logs its standard error

This `wrap.sh` puts a time on its error messages, and has a mistyped script name:

    exec 2> >(python3 stamp.py >&2)
    awk -f mistyped.awk

`stamp.py` is:

    import sys, time
    for line in sys.stdin: print(time.strftime("%T"), line, end="")

Run:

    printf 'a\nb\n' > sample
    pipetest -i sample bash wrap.sh

**Right:** exit code 2, with "even in calm runs, the command complains and fails", as it gets without
the first line. Rule 8 of NOTES.md says that such a command never gets a PASS. In a shell's pipeline
it exits with 2, and `awk: cannot open mistyped.awk` came on its standard error in 20 runs of 20.

**Seen,** in 10 tries of 10: `3 calm runs agree: 0 bytes of output, exit code 2`, and then
`PASS: no fault in 18 awkward runs.` and exit code 0. The complaint is never shown, so a filter that
never ran is reported as sound. A replay passes too. With `sed 's/^/log: /'` as the logger, the
verdict is a matter of chance: it passed in 1 try of 50. NOTES.md does say that what remains after a
run is killed, but rule 8 makes no exception for that.

### Bug 4: a filter that's quiet while it reads takes minutes on a large sample

    seq 23000000 > sample    # 196 MB
    time pipetest -i sample wc -l

**Right:** seconds. `cat sample | wc -l` takes 0.2 s. On this sample pipetest passes `cat` in 12 to
17 s, and `sh -c 'tee /dev/stderr | wc -l'` in 11 to 15 s. That one has the same answer and as many
schedules as `wc -l`, and more work to do.

**Seen,** in 2 tries of 2, on an idle machine: a PASS after 114 s and 117 s, with the processor in use
for about a tenth of that time. `cksum` on 2.3 GB took 13 minutes, even with `--mixtures 1`.

### Gaps for the owner to decide

I saw each of these too.

- A hang that only shows at the end of the input is slow to report by default, since the limit has
  grown by then. A Python filter that hangs there if a read ever ended in CR took 9 minutes on 3,000
  CRLF lines (17 KB), and 65 s with `--timeout 2s`. The report doesn't suggest that option.
- One slow first run, as when a cache is cold, lengthens every late start and full pipe. `cat` behind
  a single 10 s warm-up took 135 s on a 25-byte sample.
- A `--save` in a missing folder, or onto a folder, is only refused after the search and shrinking.
  The failure is shown, but the case isn't kept, and the exit code is 2 in place of 1.
- A case can be chancy without `--shrink-sample` too (see bug 2). A filter that takes 1 ms of silence
  for the end is blamed on bare cuts, before any pause is tried. Two reports of three called that
  intermittent, and each case passed 2 or 3 of 20 replays. At 2 ms the case is a pause, and is steady.
- In an edited case, `{"clog":[100,300]}` is reported as "full but for 100 bytes", but even a 4-byte
  write finds no room. With 4096 it does. README.md doesn't say that room comes in whole pages.
