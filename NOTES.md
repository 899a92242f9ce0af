# Notes

## Open questions
- SPEC.md doesn't say what "saved readings" look like. Here they're a file that this tool wrote
  while it watched a process. A bare copy of numa_maps isn't enough, since it has no threads.
- "More memory on a node than it holds" could mean the node's size, or what's left of it. Both are
  respected: a placement has to fit beside what other programs were using during the watch.
- Should a job that was launched interleaved ever be told to stop? Here it isn't. The alternatives
  are still compared, so that its owner can decide.

## Rules that must always hold
1. Every size that I'm shown counts each region's pages at that region's own page size.
2. I'm never told to put more memory on a node than it holds.
3. A placement never fits by leaving some of my job's memory out.
4. Memory that I interleaved on purpose is never called a mistake.
5. I'm never told which thread touched a page, because nothing in the readings says so.
6. Saved readings give the same report as the watch that saved them.
7. Watching changes nothing: not the job, and not a file that was already there.
