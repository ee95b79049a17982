# Notes

## Open questions about the spec
- **A folder that changes just before the last code is typed in.** One side has to finish first, and
  it can't know about a change that the other side makes after sending its own last code. More
  messages would only move that gap. So the side whose folder changed draws no conclusion, and its
  stop code withdraws the list that the first side has shown. The first side is told that this can
  happen.
- **What is the length limit?** It's taken to be one text message: 160 characters, counting spaces.
  Whoever starts an exchange can lower it, as far as 60.
- **Who has to learn the names?** Each side lists its own files, and only gets a count of those that
  it lacks, since names would take many more messages. The district's list is the courier's.

## Rules that must always hold
1. Every code fits in one text message.
2. If I mistype one character, the program tells me, and I lose nothing.
3. The list has every file that differs, and no file that's the same at both ends.
4. The codes don't depend on when files were saved, or on the order in which they're listed.
5. If my folder has changed since the exchange began, or can't be fully read, I get no conclusion.
   I get a code that tells the other side, which then has no conclusion either.
6. An old code, my own code or a code from another exchange is never taken for the reply.
7. The program never changes the folder that it compares.

## Other rules
- The district's folder is the one to match. A side that answers an opening takes the other role.
- Files are compared by their contents and their exact paths, byte for byte. Hidden files count.
  Empty folders, modes and owners don't. A renamed file is one missing file and one extra.
- A symbolic link is compared by its target's name, and isn't followed. FOLDER itself may be a link.
- A pipe, a socket or a device in the folder counts as a file that can't be read, and so does a
  missing folder.
- A folder that changes while it's being read is read again, and counts as changed after three tries.
- A stop is final, even if the folder is put back. `show` withdraws a result if the folder has
  changed since, so keep a copy of the list before acting on it.
- Folders that match take three messages and not two, so that an old opening can't give a result.
- Each new exchange has the next number, which is in its codes. So the same folder gives other codes
  than it did last time.
- Typing in the latest code again, or repeating `start` before any reply, prints the same answer.
- An exchange that's under way has to be canceled before another can begin. But if both sides start at
  once, the district answers the clinic's code and drops its own.
- Naming a different folder in the middle of an exchange is refused, and doesn't stop the exchange.
- In a list, a backslash is doubled, and a byte that can't be shown safely is written as `\xNN`.
