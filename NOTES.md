# Notes

## Open questions about the spec
- **Is a nonzero exit code a crash?** Many programs exit with 1 when their user cancels, and the
  spec says that quitting never counts. So a code alone isn't a crash, unless the maintainer names
  it with `--crash-code` or it's how a shell reports a fault, such as 139.
- **What is "the same kind" of failure?** The same signal or exit code with the same place in the
  crash report, if one was printed, or the same sort of freeze. Two segmentation faults that print
  nothing are one kind, so they share a group, and shrinking may go from one to the other.
- **Should a copy be confined?** The spec asks for scratch folders, and that's all that it gets. A
  program that can run commands or write elsewhere can still do so.

## Rules that must always hold
1. A shorter sequence is accepted only if it fails in the same way on every one of several runs.
2. Shrinking never cuts a special key's bytes in half.
3. Quitting normally never counts as a crash.
4. A saved case gives back exactly the keys that were saved, and no later hunt overwrites it.
5. Every copy starts fresh, and leaves no process or scratch folder behind.
6. The same seed tries the same keys, if the program answers in the same way.

## Other rules
