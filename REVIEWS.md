# Reviews

## 2027-01-08, at 0f3d481

All of this was run on the built program, on a real disk.

- 800 generated exchanges, of up to 700 files, with odd names, links, patterns and limits from 60 to
  160. Both ends' lists and the saved list always equaled a plain comparison.
- `--save` with 65 odd names, in 1,500 random layouts of links, in denied places, cut short by a size
  limit, and killed with two runs at once. FILE was never part of a list. 100,000 paths take 0.6 s.
- Every wrong character in a code, the program piped into itself, a state file cut or altered at each
  byte, and trees 200 deep. There was no panic and no wrong list.
- Two clinics at one district, and the number of messages for new and renamed subfolders.

### Bugs, worst first

**1. When the district starts with two clinics, one clinic's codes are taken for the other's.** It has
a state file for each, as README.md says. Clinic A matches it, and clinic B doesn't.

    mkdir district a b
    for d in district a b; do echo 2027 > $d/intake; echo 2027 > $d/stock; done
    echo 2026 > b/intake
    foldertext --state for-a start district --as district           # MG384 ABQ03 DZWMP MT800 M5HYE
    foldertext --state for-b start district --as district           # the same
    foldertext --state a.state reply a MG384 ABQ03 DZWMP MT800 M5HYE
    foldertext --state b.state reply b MG384 ABQ03 DZWMP MT800 M5HYE
    # Staff type A's answer under B's state file.
    foldertext --state for-b reply district 9AHCH 9EP34 QYE02 3E2Z4 TR000 C3X2G

- Right: it's refused, exit 1. By rule 6, another exchange's code is only taken if it fits by chance.
- Seen: exit 0, "The folders match (2 files). There's nothing for the courier.", though B's `intake`
  differs. `show --save` then saves an empty list for B, and B's real answer is refused as "an old
  message, or … from another exchange". A's `cancel` code also stops the exchange in `for-b`, exit 3.
- It isn't chance. The next `start` with each file again gave the same message 1 for both clinics.

**2. `--save` with a folder that's named by a link inside it loses the district's result.**

    mkdir -p home/docs/forms home/Desktop; cd home/Desktop
    ln -s .. Home; ln -s ../docs/forms forms
    # Finish an exchange about `forms` as the district. `show forms` gives the result, exit 0.
    foldertext show forms --save Home

- Right: "it's a folder", exit 2, with nothing on standard output and the result kept, as the ticket
  and README.md say. `--save ..`, which is the same folder, does that.
- Seen: three "Limits: denied" lines, then "Stopped: the district's folder can't be fully read" and a
  stop code for the clinic, exit 3. The folder is readable and unchanged. The stop is final, so plain
  `show` has no result either, and all the messages have to be sent again.
- `show Home/docs/forms --save Home` does the same. So did 97 of the 1,500 random layouts, always
  with a FILE that's a folder.

**3. A few names for a large new subfolder take ten times the messages, or more.** Both ends have
`forms/0/f0` to `forms/9/f999`, 100 in each subfolder. The district also has `training-30/f0` to
`training-30/f499`. Each file holds its own number, with no line feed. The clinic starts.

- Right: about five messages. README.md says that such a subfolder "is settled as a whole", with no
  exception, and the spec asks for as few as is reasonable.
- Seen: 48 messages, or 138 with `--limit 70`. Named `training-31`, it takes 5, or 6. It's rare, at
  2 of 1,000 names, but starting again, from either end, takes as long.

### Known gaps that could hurt, for the owner to decide

README.md or NOTES.md names each of these, and each happened when tried.

- `--save` replaces another clinic's state file with the list, exit 0, without a warning. That clinic's
  result, patterns and old codes are lost.
- An old message 1 that this end has never seen is answered, and the list that it had is gone.
- After the district's state file is lost, retyping the clinic's old codes gives the old list, exit 0,
  though the clinic's folder has changed since.
- A stop leaves the FILE of an earlier `--save` in place, and only says not to use "any list".
- A mistyped FOLDER in `start` counts as unreadable, and the last result is gone.
- In both of rule 7's odd setups, the state file is written inside a compared folder, without a warning.

## 2027-01-08, a second look, at 8d9d6c7

The code is the same as above, so those three bugs stand. All of this was run on built programs.

- 600 random runs of 90 steps at two ends: starts, cancels, edits, patterns, unplugged folders, and
  codes out of order. Each result's paths were right, and a new exchange always finished afterwards.
- 240 exchanges with six earlier builds, updated at either end partway. 300 exchanges on one pair of
  state files, with a pattern and `--limit 60`. Two patterns with the same checksum.
- Runs at once on one state file, and an edit during a survey. Paths of 25,000 bytes, names that aren't
  UTF-8, extreme file times, a 5 GB file, few open files, odd modes, and links on the way to the state.
- The number of messages, with low limits, lopsided folders and nested subfolders. README.md's table
  is about right.

I saw no wrong list and no panic. Both new bugs cost messages, and the lists were still right.

### Bugs, worst first

In both, each end has `forms/0/f0` to `forms/9/f999`, 100 in each subfolder. Each file holds its own
number, with no line feed. The clinic starts, and both state files are new.

**4. With a low limit, about one renamed subfolder in eleven takes 20 messages or more in place of 6.**
The clinic also has `training/f0` to `training/f499`. The district has renamed that `training-28`.

    foldertext --state clinic.state start clinic --as clinic --limit 60

- Right: about 6 messages, as for `training-29`. README.md says that a large subfolder that's renamed
  "is settled as a whole", and the spec asks for as few as is reasonable.
- Seen: 246 messages. Starting again takes 246, or 245 from the district.
- It's not bug 3's rare case, since the same folders take 5 at the usual limit, and 6 with `--limit 70`.
  Of the names `training-0` to `training-999`, 93 took 20 or more with `--limit 60`, and 9 at the
  usual limit.
- So did 83 with `--limit 70` and the pattern `*.tmp`, both of which are README.md's own examples.
  `training-20` then takes 220 messages, and 6 without the pattern, though nothing matches it.
  README.md says that having patterns "seldom matters".

**5. A large renamed subfolder isn't settled as a whole if it has many subfolders of its own.** The
clinic also has `Guides/0/f0` to `Guides/199/f999`, 5 in each subfolder. The district has renamed
`Guides` to `guides`, and nothing else differs.

- Right: about five messages, by the same sentence of README.md. With 100 in each subfolder it takes 5.
- Seen: 20 messages, or 33 with `--limit 70`. With 2 in each subfolder it takes 41, or 85. Two other
  names did much the same, so this isn't chance.
- A renamed subfolder of 149 files, in a folder with nothing else, isn't settled as a whole either. It
  takes 23 messages with `--limit 70`, where one of 150 files takes 5.

### More known gaps that could hurt, for the owner to decide

README.md or NOTES.md names each of these, and each happened when tried.

- One `show` while the folder's drive is unplugged loses a finished result for good, though the folder
  comes back unchanged. So does `cancel`, with no warning, and the steps under "Old codes" call for it.
- A mistyped FOLDER in `reply` to a message 1 loses the last result and stops the new exchange. Typing
  the code again with the right FOLDER only repeats the stop.
- If a clinic starts with `--as district` by mistake, a district with a new state file takes the clinic's
  role without asking. The exchange ends with exit 0, and says that the courier will replace the
  district's newer file with the clinic's.
- If both start, and the dropped message 1 arrives after the result, it's answered and the list is gone.
  Neither end has made a mistake there, since a text can be late.
