# Notes

## Open questions about the spec
- **Which gives way when wishes and areas disagree?** The spec has neighbors "given" and areas "approached", so wishes come first, though not at any price. The caller can change the balance.
- **What if the minimum sides can't all be kept?** The call fails, and never returns a layout that breaks one. Deciding whether a packing exists is NP-hard, so a very tight request that has an answer may fail too.

## Rules that must always hold
1. My rectangles cover the frame exactly: no gap, no overlap, and nothing outside it.
2. Every item gets one rectangle, and no side is shorter than the minimum that I gave.
3. An item that I pinned to an edge touches that edge.
4. A wish is reported as unmet exactly when its items share less wall than I asked for.
5. The walls that I'm given are the ones that the rectangles really share, and none is missing.
6. I'm never told that a request is impossible when it has an answer.

## Other rules
