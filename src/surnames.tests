test "a surname is the same however it's typed" {
  (one, other) = each(
    ("Lee", " LEE "),
    ("García", "Garcia"),
    ("Garci\u{301}a", "García"),
    ("Nguyễn", "Nguyen"),
    ("O'Brien", "O’Brien"),
    ("OʼBrien", "Obrien"),
    ("Kaꞌai", "Ka'ai"),
    ("de la Cruz", "DeLaCruz"),
    ("Smith-Jones", "Smith Jones"),
    ("Weiß", "Weiss"),
    ("Sørensen", "Sorensen"),
    ("Yıldız", "YILDIZ"),
    ("Ｌｅｅ", "Le\u{200d}e"),
  )
  expect key(one) == key(other) and look_alike(one, other)
}

test "some different surnames look alike" {
  (one, other) = each(
    ("Smith", "Smyth"),
    ("Chen", "Cheng"),
    ("Lee", "Le"),
    ("Wang", "Yang"),
    ("Johnson", "Johnstone"),
    ("García López", "Lopez"),
    ("Reid", "Ried"),
    ("O'Neil", "Oniel"),
    ("Li", "Lu"),
    ("王", "王子"),
  )
  expect key(one) != key(other) and look_alike(one, other)
}

test "other surnames don't" {
  (one, other) = each(
    ("Lee", "Park"),
    ("O'Neil", "O'Brien"),
    ("Park", "Patel"),
    ("田中", "佐藤"),
    ("Reid", "Deir"),
    ("O.", "É"),
    ("?", "王"),
    ("\u{1100}\u{1175}\u{11b7}", "이"),
  )
  expect key(one) != key(other) and not look_alike(one, other)
}

test "looking alike goes both ways" (one: Text, other: Text) {
  expect look_alike(one, other) == look_alike(other, one)
}

// Each letter has the ways in which a label or a clerk may write it.
table Letter | spellings: [Str] {
  a          | ["a", "A", "á", "Ä", "a\u{30a}", "ậ", "Ａ"]
  d          | ["d", "D", "đ", "Ď"]
  i          | ["i", "I", "ı", "İ", "î"]
  l          | ["l", "L", "ł", "Ľ"]
  n          | ["n", "N", "ñ", "N\u{303}"]
  o          | ["o", "O", "ø", "Ő", "ơ"]
}

// What may come between two letters.
const fillers: [Str] = [
  "",
  "",
  " ",
  "\t",
  "\u{a0}",
  "\u{3000}",
  "-",
  "‐",
  "–",
  "\u{ad}",
  "\u{200b}",
  ". ",
  ", ",
  "_",
  "·",
  "'",
  "’",
  "‘",
  "`",
  "´",
  "′",
  "ʻ",
  "ʼ",
  "ʿ",
  "ʾ",
  "ʹ",
  "ˈ",
  "\u{02ee}",
  "\u{559}",
  "\u{7f4}",
  "\u{7f5}",
  "\u{a67f}",
  "\u{a78b}",
  "\u{a78c}",
]

data Written { letter: Letter, spelling: u8, filler: u8 }

fn as_typed(name: [Written]) -> Text {
  name
    .map(it => {
      ways = it.letter.spellings
      "{ways[Int(it.spelling) % ways.size]}{fillers[Int(it.filler) % fillers.size]}"
    })
    .join("")
}

// Every proof about namesakes takes `key` on trust. This builds each surname from its answer, so it
// fails if two spellings of a name are told apart, and also if two names are confused.
test "a surname's key is its plain letters, however they're written" (name: List<Written>) {
  expect key(as_typed(name)) == name.map(it => it.letter.name).join("")
}

test "nothing between the letters makes a different surname" {
  expect fillers.filter(filler => key("Sa{filler}id") != key("Said")) == []
}

test "no character's case, composition or punctuation makes a different surname" {
  set_time_limit(2m)
  var told_apart = List<Text>()
  for code in 0..0x110000 {
    c = Char.of(code) else continue
    if unicode.category(c).label is "Cn" | "Co" { continue }  // unassigned, or for private use

    name: Text = "Le{c}e"
    forms = [unicode.upper(name), unicode.lower(name), unicode.nfd(name), unicode.nfc(name)]
    is_punctuation = unicode.category(c).label.starts_with("P")
    if forms.any(form => key(form) != key(name)) or (is_punctuation and key(name) != "lee") {
      told_apart.push(code.hex(4))
    }
  }

  expect told_apart == []
}

// The slow and obvious reading of NOTES.md, for surnames of one word.
fn plainly_alike(one: Str, other: Str) -> Bool {
  if one == other or (one.size >= 4 and other.starts_with(one[..4])) { return true }
  if one.size == 1 and other.size == 1 { return false }
  for i in 1..one.size {
    if other == "{one[..i - 1]}{one[i..i + 1]}{one[i - 1..i]}{one[i + 1..]}" { return true }
  }

  for i in 0..max(one.size, other.size) {
    (shorter, other_shorter) = (without(one, i), without(other, i))
    if shorter == other or one == other_shorter or shorter == other_shorter { return true }
  }

  false
}

fn without(word: Str, at: Int) -> Text {
  if at < word.size { "{word[..at]}{word[at + 1..]}" } else { Text(word) }
}

test "look-alikes agree with a plain model, for every word of up to five a's and b's" {
  var all: List<Text> = ["a", "b"]
  for i in 0..30 { all.extend(["{all[i]}a", "{all[i]}b"]) }
  for one in all {
    expect all.filter(other => look_alike(one, other))
      == all.filter(other => plainly_alike(one, other))
  }
}

test "they agree in any script, for every word of up to four of three letters" {
  set_time_limit(2m)
  letters = each(["e", "Í", "r"], ["王", "李", "田"], ["김", "이", "박"])
  var all: List<Text> = ["a", "b", "c"]
  for i in 0..39 { all.extend(["{all[i]}a", "{all[i]}b", "{all[i]}c"]) }
  written = all.map(word => word.bytes.map(byte => letters[Int(byte - 'a')]).join(""))
  for i, one in all {
    for j, other in all {
      expect (one, other, look_alike(written[i], written[j]))
        == (one, other, plainly_alike(one, other))
    }
  }
}
