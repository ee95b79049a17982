// What a folder holds, reduced to what's compared: each file's path and a digest of its contents.
// No time is kept here, so none can reach a code.
import sha256

pub type Digest = [u8; 32]

// A file or a symbolic link. Its path is relative to the folder, in the bytes that the disk has.
pub data File { path: List<u8>, digest: Digest }

// The path of the subfolder that the file is directly in, which is empty at the top.
pub fn File.subfolder(self) -> [u8] { @path[..@path.find_last('/') else 0] }

// The files are sorted by path.
pub type Inventory { pub readonly files: List<File> }

pub fn Inventory.of(take files: List<File>) -> Inventory {
  claim is_permutation(result.files, old files)

  files.sort_by(file => file.path[..])
  Inventory { files }
}

// A digest of every path and all contents.
pub fn Inventory.fingerprint(self) -> Digest {
  var hash = sha256.Sha256.new()
  for file in @files {
    hash.add(sha256.sha256(file.path))
    hash.add(file.digest)
  }

  hash.digest()
}
