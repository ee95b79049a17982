# Notes

## Open questions about the spec
- **A folder that changes just before the last code is typed in.** One side has to finish first, and
  it can't know about a change that the other side makes after sending its own last code. More
  messages would only move that gap. So the side whose folder changed draws no conclusion, and its
  stop code withdraws the list that the first side has shown. The first side is told that this can
  happen.
- **What is the length limit?** It's taken to be one text message: 160 characters, counting spaces.
  Whoever starts an exchange can lower it, as far as 60.
- **Who has to learn the names?** Each side lists its own files, and only gets a count of those that
  it lacks, since names would take many more messages. The district's list is the courier's.

## Rules that must always hold
1. Every code fits in one text message.
2. If I mistype one character, the program tells me, and I lose nothing.
3. The list has every file that differs, and no file that's the same at both ends.
4. The codes don't depend on when files were saved, or on the order in which they're listed.
5. If my folder has changed since the exchange began, or can't be fully read, I get no conclusion.
   I get a code that tells the other side, which then has no conclusion either.
6. An old code, my own code or a code from another exchange is never taken for the reply.
7. The program never changes the folder that it compares.
