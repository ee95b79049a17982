// Generated folders of files and links, for the tests of links and of saved lists.
import server/scenarios { write_file }
import /src/main { make_link }
import /src/message { Side }

// These sort one way as whole paths, and another way folder by folder.
pub table Place | path: Str    | printed: Str {
  top           | "a.b"        | "a.b"
  capital       | "Z"          | "Z"
  hidden        | ".a"         | ".a"
  inside        | "a/b"        | "a/b"
  beside        | "a-/b"       | "a-/b"
  deep          | "a/c/d/e"    | "a/c/d/e"
  awkward       | "a/año\\\n1" | `a/año\\\x0a1`
}

pub type Entry = file | link_to_file | link_to_folder | link_to_nothing

// What each place holds, at both ends or at the one that's given.
pub type Tree = List<(Place, Entry, Side?)> where it.size <= 12

// Makes that side's folder, which is itself a link. Returns the paragraph that should name its
// links.
pub fn plant(tree: Tree, side: Side) -> Text? {
  var links = List<Place>()
  for folder in ["a/c/d", "a-"] { write_file("disk/{side.name}/{folder}/form", "") }
  make_link("disk/{side.name}", side.name)
  for place in Place.all {
    (_, entry, _) =
      tree.first_where(((found, _, end)) => found == place and end != side.other()) else continue
    path = "disk/{side.name}/{place.path}"
    match entry {
      :file => write_file(path, "")
      :link_to_file => make_link("/here/disk/clinic/a-/form", path)
      :link_to_folder => make_link("/here/disk", path)
      :link_to_nothing => make_link("nothing", path)
    }

    if entry is not :file { links.push(place) }
  }

  if links.is_empty() { return none }
  lines = links.sorted_by(place => place.path).map(place => "\n  {place.printed}")
  count = if links.size == 1 { "1 link" } else { "{links.size} links" }
  "Links here, whose targets weren't read ({count}):{lines.join("")}"
}
