# Notes

## Open questions
None.

## Rules that must always hold
1. Every code fits in one text message.
2. If I mistype one character, the program tells me, and I lose nothing.
3. Of what isn't left out, the list has every file that differs, and no file that's the same at both
   ends.
4. The codes don't depend on when files were saved, or on the order in which they're listed.
5. If what isn't left out of my folder has changed since the exchange began, or can't be fully read,
   I get no conclusion. I get a code that tells the other side, which then has no conclusion either.
6. For as long as this end keeps its state file, an old code, my own code or a code from another
   exchange is never taken for the reply, unless it fits by chance and is a stop or is new here.
   Between a district's state files, that's within the limits that README.md gives for several
   clinics.
7. The program never changes the folder that it compares, but for saving its state in the two odd
   setups that README.md gives.
8. For as long as this end keeps its state file, a code that I've typed in for an earlier exchange
   never gives me a list, or costs me the list or the exchange that I have now. That leaves out a
   stop that fits by chance, and a code that the first build had already forgotten.
9. Whatever came before, two ends whose patterns agree can always begin a new exchange and finish it.
10. If I start with a limit and the other end starts too, no code that either end prints in that
    exchange, after taking the other's message 1, is longer than my limit.
11. When both start and their patterns agree, exactly one end gives way and the exchange finishes,
    whichever code is typed in first.
12. A result names every link in my folder that isn't left out.
13. Neither end gets a result unless both have the same patterns, as surely as the lists are right.
14. Nothing that happens to a left-out path changes a code or a result, or stops an exchange. The
    exception is a left-out hard link to a compared file, where rule 5 wins. Making or removing one
    looks like an edit to that file, so if that happens in all three tries of a survey, the exchange
    stops.
15. A saved list has just the paths that the same run prints for the courier, each once.
16. The FILE of `--save` is never left with part of a list.
17. State files with different marks never give the same message 1 when the district starts.
18. `--save` never replaces a state file, and a FILE that can't be saved never costs me my result.

## Other rules
These are the ones that neither SPEC.md nor README.md gives.

### Folders
- Files are compared by their contents and their exact paths, byte for byte. Hidden files count.
  Empty folders, modes and owners don't. A renamed file is one missing file and one extra.
- A pipe, a socket or a device in the folder counts as a file that can't be read.
- A folder that changes while it's being read is read again, and counts as changed after three tries.
  But it counts as unreadable if something that was there couldn't be read in one of them.
- A stop is final, even if the folder is put back as it was.
- Naming a different folder in the middle of an exchange is refused, and doesn't stop the exchange.
  A folder is known by its full path, so one that has been moved counts as a different folder.
- A state file or a saved list is refused inside the folder even by way of a link, in a place that's
  left out, or if neither exists yet, but for rule 7's two setups. `cancel` goes by where the folder
  was when the exchange began.

### Beginning an exchange
- A new end that answers a message 1 takes the other role, and only `start --as` changes an end's role.
- An exchange that's under way has to be canceled before another can begin, unless it gives way because
  both ends have started.
- Each exchange that an end starts has the number after the highest that it has had, unless it's a
  district's with `--state`. So the same folder never gives the same message 1 twice. Numbers have 32
  bits, so a district can start at least 32,767 times with one file. Once they're used up, `start` is
  refused there, exit 1, and the clinic has to start.
- Folders that match take three messages and not two, so that an old message 1 can't give a result.

### Repeated and refused codes
- Typing in the latest code again, or repeating `start` before any reply, prints the same answer, or
  the stop if there has been one since. The present exchange's message 1 is refused as an earlier one
  once the other side's next code, or its stop, has been typed in.
- A message 1 that's refused because an exchange is under way, because both sides started, because
  both have the same role, or because the patterns differ, can be answered when that's no longer so.
  But it counts as an earlier one once the other side's first code of another exchange has been taken,
  unless that code is a stop. That holds at an end that has had no exchange yet, too.
- A message 1 is only refused for its patterns if it would otherwise begin an exchange. That refusal
  comes before the stop for a folder that can't be read.
- A message 1 that this end sent in the other role, after a wrong `--as`, is refused as an earlier one.
  So is the very same code from the other end, whose staff then follow the refusal's steps.
- A reply that would by chance be the same code as an earlier exchange's is written another way. If
  only one end remembers that earlier code, the reply is refused, and the two have to cancel and start
  again.

### Patterns
- Patterns belong to the state file, and not to a folder, so `skip` may name any folder. While an
  exchange is under way, even setting the same patterns again is refused.
- `skip` goes by the patterns that it would leave in force, and only lists names. So a file that can't
  be read, or a pipe, doesn't refuse it, but a missing folder does.
- A matching subfolder is sorted with its final `/`. A link to a folder has none.

### Lists
- In a printed list, a backslash is doubled, and a byte that can't be shown safely is written as `\xNN`.
- A count in a result, or of saved paths, has commas from 1,000 on.
- Unless its FILE is a folder, `--save` only refuses that once there's a list that can be written, so its
  exit 1 comes before its exit 2. If several of the courier's paths have a line break, the first by its
  bytes is named.
- For `--save`, a file with only patterns is a state file. An empty one isn't, since that's what an empty
  list leaves.
- If the FILE of `--save` is a link, the file that it leads to is replaced, and the link stays.
