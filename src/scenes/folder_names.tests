// An exchange is about one folder, however that's named.
import server/scenarios { CommandResult, run_command }
import /src/main { at, clinic_starts, code_in, deny_only, with_folders }

test "naming the wrong folder doesn't end the exchange" with scenarios {
  with_folders(() => {
    opening = clinic_starts()
    wrong = run_command("--state clinic.state show {each("clnic", "district")}")
    expect wrong.exit_code == 1 and wrong.stderr.contains(`about the folder "/here/clinic"`)
    expect code_in(run_command("--state clinic.state show ./clinic/")) == opening
  })
}

// A working folder below /here, a name that's typed in it, and where that name leads.
data Naming { within: Text, name: Text, place: Text }

const namings: List<Naming> = [
  Naming { within: "", name: "clinic/forms", place: "clinic/forms" },
  Naming { within: "clinic", name: "forms", place: "clinic/forms" },
  Naming { within: "clinic", name: "./forms/", place: "clinic/forms" },
  Naming { within: "clinic/forms", name: ".", place: "clinic/forms" },
  Naming { within: "clinic/forms", name: "../forms", place: "clinic/forms" },
  Naming { within: "district", name: "/here/clinic/forms", place: "clinic/forms" },
  Naming { within: "district", name: "forms", place: "district/forms" },
  Naming { within: "district/forms", name: ".", place: "district/forms" },
  Naming { within: "district/guides", name: "../forms", place: "district/forms" },
]

fn Naming.run(self, command: Str, rest: Str = "") -> CommandResult {
  run_command("PWD=/here/{@within} --state /here/state {command} {@name} {rest}")
}

test "a folder is known by where it is, however and wherever it's named" with scenarios {
  with_folders(() => {
    first = each(namings)
    later = each(namings + [Naming { within: "", name: "forms", place: "nowhere" }])
    begun = first.run("start", "--as clinic")
    answer = code_in(at(:district, "reply", code_in(begun)))
    (command, rest) = each(("show", ""), ("start", "--as clinic"), ("reply", answer[..]))
    printed = later.run(command, rest)
    if later.place == first.place {
      expect printed.exit_code == 0
    } else {
      expect printed.exit_code == 1 and first.run("show") == begun
      expect printed.stderr.contains("about the folder \"/here/{first.place}\"")
    }
  })
}

test "a folder that's out of reach is known by the name that a refusal gives" with scenarios {
  with_folders(() => {
    first = each(namings)
    _ = first.run("start", "--as clinic")
    deny_only(["clinic", "district"])
    expect run_command("--state state show /here/{first.place}").exit_code == 3
  })
}

test "a folder that's out of reach is still known by the name that it began with" with scenarios {
  with_folders(() => {
    _ = run_command("start clinic/forms --as clinic")
    expect run_command("show ./clinic/forms/").exit_code == 0
    deny_only(["clinic"])
    expect run_command("show clinic/forms").exit_code == 3
  })
}
