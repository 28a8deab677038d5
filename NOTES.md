# Notes

## Open questions about the spec
- **What if an edit is announced while a reply is already on its way?** Bytes that have been sent
  can't be taken back, so a reply counts from its first byte. A request that's still waiting when
  the edit arrives gets a new rendering.
- **What if a reader asks for the very page that's being guessed?** The request takes over the
  guess, and doesn't throw its work away. Linux won't let an ordinary user raise a priority again,
  so if that helper is being kept off the processor, the page starts again at full priority.
- **What are "recent" and "mostly"?** Five or more of the reader's last eight guesses.
- **Does guessing ever start again?** Yes. The daemon goes on guessing on paper, with no helper, and
  starts again once no more than four of the last eight were unused.
- **Does a guess that an edit threw away count as unused?** Yes.

## Rules that must always hold
1. I'm never sent a page that was rendered before an edit to it, or to an earlier page of its
   chapter, was announced.
2. My request never waits in the queue while a helper works on a guess.
3. If most of my recent guesses went unused, no helper guesses for me.
4. I get the page that I asked for, whole, or else an error.
5. Guesses run at low priority, and no more pages are worked on at once than there are helpers.
