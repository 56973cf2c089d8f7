# Filters for the scripts in this folder, first faulty ones and then sound ones: filters.py NAME
import fcntl
import json
import os
import select
import signal
import socket
import sys
import termios
import time


def chunks():
    return iter(lambda: os.read(0, 1 << 16), b"")


def read_all():
    return b"".join(chunks())


# FAULTY FILTERS. Each is right on a file, and wrong in a pipe in one way.


def decodes_each_read():
    for chunk in chunks():
        os.write(1, chunk.decode(errors="replace").encode())


def converts_each_read():
    for chunk in chunks():
        os.write(1, chunk.replace(b"\r\n", b"\n"))


def parses_each_read():
    print(len([json.loads(line) for chunk in chunks() for line in chunk.splitlines()]))


def counts_lines_in_each_read():
    print(sum(len(chunk.splitlines()) for chunk in chunks()))


def drops_a_lone_last_byte():
    pieces = list(chunks())
    os.write(1, b"".join(pieces[:-1] if len(pieces[-1]) == 1 else pieces))


def takes_silence_for_the_end():
    while select.select([0], [], [], 0.1)[0] and (chunk := os.read(0, 1 << 16)):
        os.write(1, chunk)


def takes_a_pause_for_the_end():
    while chunk := os.read(0, 1 << 16):
        os.write(1, chunk)
        if not select.select([0], [], [], 0.5)[0]:
            break


def hangs_on_half_a_line_ending():
    for chunk in chunks():
        if chunk.endswith(b"\r"):
            time.sleep(100)
        os.write(1, chunk)


def floods_on_half_a_line_ending():
    for chunk in chunks():
        os.write(1, chunk)
        while chunk.endswith(b"\r"):
            os.write(1, b"y" * 4096)


# It logs the processes that it starts, and any from an earlier run that it finds still there.
def hangs_with_helpers_on_half_a_line_ending():
    with open("started", "a+") as started, open("survivors", "a") as survivors:
        started.seek(0)
        survivors.writelines(pid for pid in started if os.path.exists(f"/proc/{int(pid)}"))

    for chunk in chunks():
        if chunk.endswith(b"\r"):
            signal.signal(signal.SIGTERM, signal.SIG_IGN)
            if os.fork() == 0 and os.fork() == 0:
                os.setsid()
            with open("started", "a") as started:
                print(os.getpid(), file=started)
            time.sleep(100)
        os.write(1, chunk)


def loses_a_byte_if_cut_and_clogged():
    pieces = list(chunks())
    is_full = not select.select([], [1], [], 0)[1]
    os.write(1, b"".join(pieces)[1 if is_full and len(pieces) > 1 else 0:])


def drops_what_does_not_fit():
    os.set_blocking(1, False)
    try:
        os.write(1, read_all())
    except BlockingIOError:
        pass


def ignores_short_writes():
    data = read_all()
    os.set_blocking(1, False)
    select.select([], [1], [])
    os.write(1, data)


def retries_a_broken_pipe():
    data = read_all()
    while data:
        try:
            data = data[os.write(1, data):]
        except BrokenPipeError:
            time.sleep(0.01)


def crashes_on_a_broken_pipe():
    try:
        os.write(1, read_all())
    except BrokenPipeError:
        os.kill(os.getpid(), signal.SIGSEGV)


def hangs_if_the_reader_leaves_midway():
    written = 0
    try:
        for line in sys.stdin.buffer:
            written += os.write(1, line)
    except BrokenPipeError:
        time.sleep(100 if written else 0)


def gives_up_on_a_slow_reader():
    data = read_all()
    while data and select.select([], [1], [], 0.5)[1]:
        data = data[os.write(1, data[:4096]):]


def gives_up_on_a_reader_that_slows_down():
    data = read_all()
    written = 0
    while written < len(data) and select.select([], [1], [], 0.5 if written > 100_000 else None)[1]:
        written += os.write(1, data[written:written + 4096])


# SOUND FILTERS. Each is unusual in one way, and has to pass.


def logs_its_reads():
    pieces = list(chunks())
    with open("reads", "a") as log:
        print(*map(len, pieces), file=log)
    os.write(1, b"".join(pieces))


def floods_errors_on_half_a_line_ending():
    for chunk in chunks():
        if chunk.endswith(b"\r"):
            sys.stderr.write("warning\n" * 500_000)
            open("flooded", "w").close()
        os.write(1, chunk)


def is_slow_on_each_read():
    for chunk in chunks():
        time.sleep(0.05)
        os.write(1, chunk)


def starts_slowly_and_logs_a_full_pipe():
    time.sleep(0.3)
    if not select.select([], [1], [], 0)[1]:
        with open("seen", "w") as log:
            print("full", file=log)
    for chunk in chunks():
        os.write(1, chunk)


def is_slow_on_its_first_pipeful():
    for _ in range(16):
        os.write(1, os.read(0, 4096))
        time.sleep(0.2)
    os.write(1, read_all())


def works_through_a_backlog():
    for chunk in list(chunks()):
        time.sleep(0.1)
        os.write(1, chunk)


def waits_for_the_end():
    hang_up = select.poll()
    hang_up.register(0, select.POLLHUP)
    hang_up.poll()
    os.write(1, read_all())


# It leaves a byte in the pipe until more has come, and logs how much had been written each time.
def stays_a_byte_behind():
    hang_up = select.poll()
    hang_up.register(0, select.POLLHUP)
    data = b""
    with open("written", "a") as log:
        while not hang_up.poll(5):
            unread = int.from_bytes(fcntl.ioctl(0, termios.FIONREAD, bytes(4)), sys.byteorder)
            if unread > 1:
                print(len(data) + unread, file=log)
                data += os.read(0, unread - 1)
    os.write(1, data + read_all())


# Starts cat with a socket for one of its streams, and returns the socket's other end.
def socket_to_cat(stream):
    ours, theirs = socket.socketpair()
    if os.fork() == 0:
        os.dup2(theirs.fileno(), stream)
        os.execvp("cat", ["cat"])
    theirs.close()
    return ours.detach()


def splices_its_output():
    source = socket_to_cat(1)
    while os.splice(source, 1, 1 << 16):
        pass


def splices_its_input():
    sink = socket_to_cat(0)
    while os.splice(0, sink, 1 << 16):
        pass


def splices_its_errors():
    ours, theirs = socket.socketpair()
    if os.fork() == 0:
        os.dup2(theirs.fileno(), 2)
        os.execvp("sh", ["sh", "-c", "echo starting >&2; cat"])
    theirs.close()
    while os.splice(ours.fileno(), 2, 1 << 16):
        pass


globals()[sys.argv[1]]()
