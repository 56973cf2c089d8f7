# Reviews

## 2027-01-06, at b75c966

I tried 13 standard filters on a 650 KB sample; empty, one-byte and binary samples; faulty filters,
with `--shrink-sample` and replays; `--save` against `--expect` by links, descriptors and odd paths;
slow and named pipes as files; odd names and durations in the replay line; extreme steps in a case;
floods, a stopped command, `nohup` and a closed input; and pipetest on itself. I found two bugs.

### Bug 1: the tester deadlocks on a sound filter that uses `splice`

This `relay.py` copies its input to its output through a socket, as a client of a local service may.
In a shell's pipeline its output is right, also with a slow writer or a slow reader.

    import os, socket
    a, b = socket.socketpair()
    if os.fork() == 0:
        os.dup2(a.fileno(), 1)
        os.execvp("cat", ["cat"])
    a.close()
    while os.splice(b.fileno(), 1, 65536): pass

Run:

    printf 'a\nb\n' > sample
    timeout -s INT 60 pipetest -i sample --timeout 1s python3 relay.py

**Right:** PASS, which it gets with `recv` and `write` in place of `splice`. SPEC.md and rule 6 of
NOTES.md say that the tester never deadlocks.

**Seen,** in 4 tries of 4: the calm runs agree, and then the tester sticks within the first three
schedules. It had no verdict after a minute, despite `--timeout 1s`. `ps` showed it in state D, in
`anon_pipe_read`. SIGINT took 10 s more to end it, with "the grace period after a signal ran out".

Nor is a command stopped if it really hangs in `splice` (rules 10 and 11). One that splices from a
silent socket to its output ran until its own 12 s alarm in each calm run, under `--timeout 1s`. So
did one that splices a 650 KB input to a socket that nobody reads.

### Bug 2: `--shrink-sample` turns a repeatable hang-up failure into a case that often passes

This `mid.sh` aborts whenever it meets a broken pipe after its first line:

    trap '' PIPE
    n=
    while read -r l; do echo "$l" || { [ "$n" ] && kill -ABRT $$; exit; }; n=1; done

Run:

    seq 3000 > sample
    pipetest -i sample --shrink-sample --save case sh mid.sh
    for i in $(seq 20); do pipetest --replay case sh mid.sh > /dev/null; printf $?; done

**Right:** every replay exits with 1. SPEC.md promises "a small repeatable case". Without the option,
the saved cases failed in 100 replays of 100. And there is a small one, which failed in 20 of 20:
`{"sample_base64":"MQoyCg==","steps":[{"pause":[2,50]},{"hang_up":1}]}`.

**Seen,** in 8 searches of 8, five of them with `--pause 50ms`: the saved case has 10 to 16 lines and
one step, and the unmended filter gets a PASS in 9 to 17 of its 20 replays. So a user would take a
fix that does nothing for a good one. Seven of the reports said that it failed again in 0 or 1 of 3
replays, which marks this steady fault as intermittent. The other said 3 of 3, with no warning, and
its case then passed 13 times in 20. The same filter in Python did likewise.

### Gaps for the owner to decide

I saw each of these. They follow from the rules as written, but could hurt a user.

- With `--expect` and `--shrink-sample`, the replay line usually drops `--expect` (the open question
  in NOTES.md). Then `true`, as the "fix", gets a PASS. README.md warns of it, but the report doesn't.
- After `cat right | pipetest --expect /dev/stdin --save …`, the replay line has
  `--expect=/dev/stdin`. With no input, as in CI, it tells `true` "That's the expected output." and
  passes it. So does `cat sample | pipetest -i - --expect /dev/stdin true`.
- Without `--expect`, a filter that prints nothing on any pipe gets a PASS.
- A filter that dies of SIGSEGV on a broken pipe fails by itself, but passes in `sh -c '…; exit $?'`.
- One that retries a broken pipe forever passes if a wrapper starts it in the background and exits.
- `--save filter.py python3 filter.py` replaces the filter's own source with the case.
- A calm run that's printing steadily is still stopped at the time limit, with exit code 2.
- If a fault needs over 4,096 bytes, `--shrink-sample` may use all 300 tries. On 20,000 lines,
  `ignores_short_writes` of test/filters.py took 344 s on a busy machine, with no sign of progress.
  Interrupting it loses the failure that was found, since nothing has been shown or saved yet.
- If the report can't be written, as on a full disk, the exit code is 101, which README.md lacks.
