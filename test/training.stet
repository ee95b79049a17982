// The folders for counting the messages that a large subfolder takes, when it's new or renamed.
// This isn't a .tests file, since slow/names.stet is a program, and uses them too.
import sha256
import /src/inventory { File, Inventory }

// Each holds its own number, to which a survey adds the "f".
pub fn numbered(count: Int, subfolder_of: fn(Int) -> Text) -> List<File> {
  List.filled_by(count, n => File {
    path: "{subfolder_of(n)}/f{n}".bytes,
    digest: sha256.sha256("f{n}"),
  })
}

// 1,000 forms in ten subfolders, and 500 more files in that subfolder if there is one.
pub fn forms_with(subfolder: Str?) -> Inventory {
  var files = numbered(1000, n => "forms/{n / 100}")
  if subfolder is some(name) { files.append(numbered(500, _ => name)) }
  Inventory.of(files)
}

// How the district came by its subfolder, and so which one the clinic has.
pub table Change | at_clinic: Str? {
  renamed        | "training"
  new            | none
}

pub fn clinic_folder(change: Change) -> Inventory { forms_with(change.at_clinic) }

pub fn district_folder(name: Int) -> Inventory { forms_with("training-{name}") }
