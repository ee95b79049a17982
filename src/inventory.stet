// What a folder holds, reduced to what's compared: each file's path and a digest of its contents.
// No time is kept here, so none can reach a code.
import sha256

pub type Digest = [u8; 32]

// A file or a symbolic link. Its path is relative to the folder, in the bytes that the disk has.
pub data File { path: List<u8>, digest: Digest, is_link: Bool = false }

// The path of the subfolder that the file is directly in, which is empty at the top.
pub fn File.subfolder(self) -> [u8] { @path[..@path.find_last('/') else 0] }

// The files are sorted by path.
pub type Inventory { pub readonly files: List<File> }

pub fn Inventory.of(take files: List<File>) -> Inventory {
  claim is_permutation(result.files, old files)
  claim every at in 1..result.files.size { result.files[at - 1].path <= result.files[at].path }

  files.sort_by(file => file.path[..])
  Inventory { files }
}

pub fn Inventory.links(self) -> List<List<u8>> {
  @files.filter(file => file.is_link).map(file => copy file.path)
}

// The order in which a folder is listed makes no difference to its inventory.
pub proof fn order_is_ignored(listed: List<File>, relisted: List<File>) {
  require is_permutation(listed, relisted)
  require every a in listed {
    every b in listed { a.path != b.path or a == b }
  }

  claim Inventory.of(listed) == Inventory.of(relisted)

  if Inventory.of(listed) returns first {
    if Inventory.of(relisted) returns second {
      permutation_sorted(first.files, second.files, (a, b) => a.path < b.path)
    }
  }
}

spec fn hashed_form(files: [File]) -> [u8] {
  files.flat_map(file => sha256.sha256_of(file.path) + file.digest)
}

pub fn Inventory.fingerprint(self) -> Digest {
  // It's a digest of every path and all contents.
  claim result[..] == sha256.sha256_of(hashed_form(@files))

  var hashed = List<u8>()
  for at, file in @files {
    invariant hashed == hashed_form(@files[..at])

    hashed.extend(sha256.sha256(file.path))
    hashed.extend(file.digest)
  }

  sha256.sha256(hashed)
}
