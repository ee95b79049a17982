# Reviews

## 2027-01-08, at 0f3d481

All of this was run on the built program, on a real disk.

- 800 generated exchanges, of up to 700 files, with odd names, links, patterns and limits from 60 to
  160. Both ends' lists and the saved list always equaled a plain comparison.
- `--save` with 65 odd names, in 1,500 random layouts of links, in denied places, cut short by a size
  limit, and killed with two runs at once. FILE was never part of a list. 100,000 paths take 0.6 s.
- Every wrong character in a code, the program piped into itself, a state file cut or altered at each
  byte, and trees 200 deep. There was no panic and no wrong list.
- Two clinics at one district, and the number of messages for new and renamed subfolders.

### Bugs, worst first

**1. When the district starts with two clinics, one clinic's codes are taken for the other's.** It has
a state file for each, as README.md says. Clinic A matches it, and clinic B doesn't.

    mkdir district a b
    for d in district a b; do echo 2027 > $d/intake; echo 2027 > $d/stock; done
    echo 2026 > b/intake
    foldertext --state for-a start district --as district           # MG384 ABQ03 DZWMP MT800 M5HYE
    foldertext --state for-b start district --as district           # the same
    foldertext --state a.state reply a MG384 ABQ03 DZWMP MT800 M5HYE
    foldertext --state b.state reply b MG384 ABQ03 DZWMP MT800 M5HYE
    # Staff type A's answer under B's state file.
    foldertext --state for-b reply district 9AHCH 9EP34 QYE02 3E2Z4 TR000 C3X2G

- Right: it's refused, exit 1. By rule 6, another exchange's code is only taken if it fits by chance.
- Seen: exit 0, "The folders match (2 files). There's nothing for the courier.", though B's `intake`
  differs. `show --save` then saves an empty list for B, and B's real answer is refused as "an old
  message, or … from another exchange". A's `cancel` code also stops the exchange in `for-b`, exit 3.
- It isn't chance. The next `start` with each file again gave the same message 1 for both clinics.

**2. `--save` with a folder that's named by a link inside it loses the district's result.**

    mkdir -p home/docs/forms home/Desktop; cd home/Desktop
    ln -s .. Home; ln -s ../docs/forms forms
    # Finish an exchange about `forms` as the district. `show forms` gives the result, exit 0.
    foldertext show forms --save Home

- Right: "it's a folder", exit 2, with nothing on standard output and the result kept, as the ticket
  and README.md say. `--save ..`, which is the same folder, does that.
- Seen: three "Limits: denied" lines, then "Stopped: the district's folder can't be fully read" and a
  stop code for the clinic, exit 3. The folder is readable and unchanged. The stop is final, so plain
  `show` has no result either, and all the messages have to be sent again.
- `show Home/docs/forms --save Home` does the same. So did 97 of the 1,500 random layouts, always
  with a FILE that's a folder.

**3. A few names for a large new subfolder take ten times the messages, or more.** Both ends have
`forms/0/f0` to `forms/9/f999`, 100 in each subfolder. The district also has `training-30/f0` to
`training-30/f499`. Each file holds its own number, with no line feed. The clinic starts.

- Right: about five messages. README.md says that such a subfolder "is settled as a whole", with no
  exception, and the spec asks for as few as is reasonable.
- Seen: 48 messages, or 138 with `--limit 70`. Named `training-31`, it takes 5, or 6. It's rare, at
  2 of 1,000 names, but starting again, from either end, takes as long.

### Known gaps that could hurt, for the owner to decide

README.md or NOTES.md names each of these, and each happened when tried.

- `--save` replaces another clinic's state file with the list, exit 0, without a warning. That clinic's
  result, patterns and old codes are lost.
- An old message 1 that this end has never seen is answered, and the list that it had is gone.
- After the district's state file is lost, retyping the clinic's old codes gives the old list, exit 0,
  though the clinic's folder has changed since.
- A stop leaves the FILE of an earlier `--save` in place, and only says not to use "any list".
- A mistyped FOLDER in `start` counts as unreadable, and the last result is gone.
- In both of rule 7's odd setups, the state file is written inside a compared folder, without a warning.
