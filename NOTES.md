# Notes

## Open questions about the spec
- **Is a calm run fed from a file or through a pipe?** Here it's a pipe. Sound tools such as `wc`
  format their answer differently for a file, and fragments would get the blame for that.
- **Which endings are fair once the reader has left?** The spec only names dying of a broken pipe.
  Here any exit code is accepted too, even 0, since many sound tools report the write error or leave
  quietly. A hang, or death by another signal, is a failure.
- **Is standard error part of the answer?** Here it isn't. The answer is standard output and the
  exit code.

## Rules that must always hold
1. My command gets exactly the bytes of my sample, in order, however they're cut.
2. My command isn't blamed for dying of a broken pipe after the reader left.
3. A wrong or partial answer on an open pipe never passes, even if my command reports success. Nor
   does a hang.
4. If my command's calm runs disagree, it's called unstable, and no schedule is blamed.
5. The case that I'm shown really failed, is no larger than the one first found, and replays as it
   was saved.
6. The tester never deadlocks, whatever my command does with its streams, and leaves none of its
   processes running.
