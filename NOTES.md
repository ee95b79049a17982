# Notes

## Open questions
None.

## Rules that must always hold
1. Every code fits in one text message.
2. If I mistype one character, the program tells me, and I lose nothing.
3. Of what isn't left out, the list has every file that differs, and no file that's the same at both
   ends.
4. The codes don't depend on when files were saved, or on the order in which they're listed.
5. If what isn't left out of my folder has changed since the exchange began, or can't be fully read,
   I get no conclusion. I get a code that tells the other side, which then has no conclusion either.
6. For as long as this end keeps its state file, an old code, my own code or a code from another
   exchange is never taken for the reply, unless it fits by chance and is a stop or is new here.
   Between a district's state files, that's within the limits under "Several clinics" in README.md.
7. The program never changes the folder that it compares, but for saving its state in the two odd
   setups that README.md gives.
8. For as long as this end keeps its state file, a code that I've typed in for an earlier exchange
   never gives me a list, or costs me the list or the exchange that I have now. That leaves out a
   stop that fits by chance, and a code from before the history was kept.
9. Whatever came before, two ends whose patterns agree can always begin a new exchange and finish it.
10. If I start with a limit and the other end starts too, no code that either end prints in that
    exchange, after taking the other's message 1, is longer than my limit.
11. When both start and their patterns agree, exactly one end gives way and the exchange finishes,
    whichever code is typed in first.
12. A result names every link in my folder that isn't left out.
13. Neither end gets a result unless both have the same patterns, as surely as the lists are right.
14. Nothing that happens to a left-out path changes a code or a result, or stops an exchange. The
    exception is a left-out hard link to a compared file, where rule 5 wins. Making or removing one
    looks like an edit to that file, so if that happens in all three tries of a survey, the exchange
    stops.
15. A saved list has just the paths that the same run prints for the courier, each once.
16. The FILE of `--save` is never left with part of a list.
17. State files with different marks never give the same message 1 when the district starts.
18. `--save` never replaces a state file, and a FILE that can't be saved never costs me my result.

## Other rules
- The district's folder is the one to match. A new end that answers a message 1 takes the other
  role, and only `start --as` changes an end's role.
- Files are compared by their contents and their exact paths, byte for byte. Hidden files count.
  Empty folders, modes and owners don't. A renamed file is one missing file and one extra.
- A symbolic link is compared by its target's name, and isn't followed. FOLDER itself may be a link.
- A pipe, a socket or a device in the folder counts as a file that can't be read, and so does a
  missing folder.
- A folder that changes while it's being read is read again, and counts as changed after three tries.
  But it counts as unreadable if something that was there couldn't be read in one of them.
- A stop is final, even if the folder is put back. `show` withdraws a result if the folder has
  changed since, so keep a copy of the list before acting on it.
- Folders that match take three messages and not two, so that an old opening can't give a result.
- One side finishes first. If the other's folder changes before the last code is typed in, its stop
  code withdraws the first side's list.
- Each new exchange has a number above the highest that this side has had, which is in its codes. So
  the same folder never gives the same message 1 twice. It's the next number, unless the district
  starts with `--state`, as README.md says. The first version can't read a number above 255.
- Numbers have 32 bits, so a district can start at least 32,767 times with one `--state` file. Once
  they're used up, `start` is refused there, exit 1, and the clinic has to start.
- Typing in the latest code again, or repeating `start` before any reply, prints the same answer, or
  the stop if there has been one since. The present exchange's message 1 is refused as an earlier one
  once the other side's next code, or its stop, has been typed in.
- A message 1 that's refused because an exchange is under way, because both sides started, because
  both have the same role, or because the patterns differ, can be answered when that's no longer so.
  But it counts as an earlier one once the other side's first code of another exchange has been taken,
  unless that code is a stop. That holds at an end that has had no exchange yet, too.
- A message 1 is only refused for its patterns if it would otherwise begin an exchange. That refusal
  comes before the stop for a folder that can't be read.
- A message 1 that this end sent in the other role, after a wrong `--as`, is refused as an earlier one.
  So is the very same code from the other end, whose staff then follow the refusal's steps. A state
  file from before these were kept only knows that of its latest exchange.
- A reply that would by chance be the same code as an earlier exchange's is written another way. If
  only one end remembers that earlier code, the reply is refused, and the two have to cancel and start
  again.
- An exchange that's under way has to be canceled before another can begin. But if both sides have
  started and neither has taken a reply, one gives way, as README.md says.
- Naming a different folder in the middle of an exchange is refused, and doesn't stop the exchange.
  A folder is known by its full path, so one that has been moved counts as a different folder.
- Every command refuses a state file inside the folder, even by way of a link, or if neither exists
  yet, but for rule 7's two setups. `cancel` goes by where the folder was when the exchange began.
- In a list, a backslash is doubled, and a byte that can't be shown safely is written as `\xNN`.
- Patterns belong to the state file, and not to a folder, so `skip` may name any folder. While an
  exchange is under way, even setting the same patterns again is refused.
- `skip` goes by the patterns that it would leave in force, and only lists names. So a file that can't
  be read, or a pipe, doesn't refuse it, but a missing folder does.
- A matching subfolder is sorted with its final `/`. A link to a folder has none.
- A state file inside the folder is refused even in a place that's left out.
- Unless its FILE is a folder, `--save` only refuses that once there's a list that can be written, so its
  exit 1 comes before its exit 2. If several of the courier's paths have a line break, the first by its
  bytes is named.
- `--save` never writes inside the compared folder, even by way of a link, or in a place that's left out.
- For `--save`, a file with only patterns is a state file. An empty one isn't, since that's what an empty
  list leaves, and nor is one that's too damaged to open.
- If the FILE of `--save` is a link, the file that it leads to is replaced, and the link stays. A
  folder, a pipe, a device or a name such as `/dev/stdout` can't be replaced whole, so it can't be saved.
- This build and the one before it finish an exchange together, whichever starts, and either end may be
  updated in the middle of one.
- A count in a result, or of saved paths, has commas from 1,000 on.
