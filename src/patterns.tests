pub fn patterns_of(typed: [Str]) -> Patterns {
  Patterns.of(typed.map(pattern => copy pattern.bytes)) else panic("they're well formed")
}

test "order, repeats and a final slash don't matter" {
  patterns = patterns_of(["filled/", "*.tmp", "filled"])
  expect patterns.sorted == [copy "*.tmp".bytes, copy "filled".bytes]
  expect patterns == patterns_of(["*.tmp/", "filled"])
  expect Patterns.of([]) == no_patterns
}

test "an empty, . or .. part is refused" {
  wrong = each("", "/", "/home/forms", "a//b", "a//", ".", "./", "./a", "a/.", "..", "a/../b")
  expect Patterns.of([copy "filled".bytes, copy wrong.bytes]) is none
}

test "only a star is special, and case counts" {
  (pattern, path, is_match) = each(
    ("filled", "guides/filled", true),
    ("filled", "unfilled", false),
    ("*.tmp", ".tmp", true),
    ("*.tmp", "notes.TMP", false),
    ("*.tmp", "a.tmp.pdf", false),
    ("old/*", "guides/old/notes.tmp", false),
    ("guides/*.tmp", "guides/old/notes.tmp", false),
    ("*/2026", "filled/2026", true),
    ("**/c", "a/b/c", false),
    ("intak?", "intake", false),
    ("intak?", "intak?", true),
    ("[a]", "a", false),
    (`a\*`, `a\b`, true),
    ("...", "...", true),
    ("a*o", "año", true),
    ("*", "", false),
  )

  expect patterns_of([pattern]).matches(path) == is_match
}

test "patterns that are written differently have different digests" {
  lists: List<List<Text>> = [[], ["ab"], ["a", "b"], ["a/b"], ["a*"], ["a**"], ["A*"], ["a", "a*"]]
  expect Set.of(lists.map(typed => patterns_of(typed.map(text => text[..])).digest())).size
    == lists.size
}

test "many stars don't take long" {
  expect not patterns_of(["*a".repeat(100) + "*b*"]).matches("a".repeat(255))
}

// Tries every way for each star to stand for a run of characters.
fn spells(pattern: [u8], text: [u8]) -> Bool {
  first = pattern.first() else return text.is_empty()
  if first != '*' {
    return text.first() == first and spells(pattern[1..], text[1..])
  }

  spells(pattern[1..], text)
    or (text.first() is some(next) and next != '/' and spells(pattern, text[1..]))
}

// Every path of those characters, up to that size.
fn every_path(characters: Str, size: Int) -> List<Text> {
  var texts: List<Text> = [""]
  for _ in 0..size {
    texts = [""] + texts.flat_map(text => characters.char_list().map(char => "{text}{char}"))
  }

  texts.filter(text => not text.split('/').has(""))
}

test "every short pattern matches just what the plain rule says" {
  paths = every_path("ab/", 5)
  for pattern in every_path("ab*/", 6) {
    patterns = patterns_of([pattern])
    for path in paths {
      compared = if pattern.has('/') { path[..] } else { path.cut_last('/').1 else path[..] }
      expect patterns.matches(path) == spells(pattern, compared)
    }
  }
}
