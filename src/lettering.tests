import shading { black, white }

fn written(text: Str) -> List<u8> {
  var canvas = Canvas.filled(40, 24, black)
  write(edit canvas, text, vec2(0.0, 12.0), 12.0, white)
  canvas.ppm()
}

// The first capital's pixels, from just below its top to just above its baseline.
fn body_of(text: Str) -> List<u8> {
  ppm = written(text)
  rows = ppm.last_items(3 * 40 * 24).chunks(3 * 40).list()
  rows[8..16].flat_map(row => copy row[..3 * 12])
}

fn characters(first: u32, last: u32) -> List<Char> {
  var found = List<Char>()
  for code in first..=last {
    if Char.of(code) is some(character) { found.push(character) }
  }

  found
}

// Printable ASCII, and the other letters and signs that a name may have, apart from accents.
fn alphabet() -> List<Char> {
  characters(0x20, 0x7e) + "ÆæØøÐðÞþŊŋĐđŦŧŁłŒœ°‘’“”«»–—".char_list()
}

test "every stroke is two or more points" (symbol: Char) {
  for known in alphabet() + symbols_of("ÀÁÂÃĀĂĖÄÅŐČÇĄ") + [symbol] {
    for stroke in "{strokes(known)} {accent_strokes(known)}".words() {
      expect stroke.size >= 4 and stroke.size % 2 == 0 and stroke.bytes.all(byte => byte.is_digit())
    }
  }
}

test "letters and digits all look different, and an unknown one still shows" {
  symbols = " ABCDEFGHIJKLMNOPQRSTUVWXYZÅÄÖÉÆØÐÞ0123456789氷".char_list()
  expect Set.of(symbols.map(symbol => written("{symbol}"))).size == symbols.size
  expect written("blå") == written("BLÅ")
}

test "an accent takes no room, and a long text shrinks to fit" {
  expect width_of("Blå", 12.0) == 36.0
  expect [100.0, 18.0].map(width => size_to_fit("Blå", 12.0, F32(width))) == [12.0, 6.0]
  expect size_to_fit("", 12.0, 100.0) == 12.0
}

test "a letter with a tilde, a cedilla or a caron isn't blotted out by a box" {
  (accented, plain) = each(("Ñ", "N"), ("Ç", "C"), ("Č", "C"))
  expect body_of(accented) == body_of(plain)
  expect written(accented) != written(plain)
}

test "no accent hides its letter" {
  accent = Char.of(u32(each(0x300..0x370))) else panic("not a character")
  expect body_of("C{accent}") == body_of("C")
}

// These are Unicode's Latin-1 and Latin Extended-A, as far as they're a letter and an accent.
test "Europe's accented capitals all look different, from each other and from the plain ones" {
  var capitals = Set.of("ABCDEFGHIJKLMNOPQRSTUVWXYZ".char_list().map(letter => "{letter}"))
  for code in 0xc0..0x180 {
    letter = "{Char.of(u32(code)) else panic("not a character")}"
    if unicode.nfd(letter).char_count() == 2 { capitals.add(unicode.upper(letter)) }
  }

  expect Set.of(capitals.map(capital => written(capital))).size == capitals.size
}

test "a Sami name, a buoy's number and a title with quotes and degrees have no boxes" {
  text = each("Porsáŋgu", "Buoy #2", "Øksfjordjøkelen “Jiehkki” 70° N")
  expect text.char_list().filter(character => written("{character}") == written("氷")) == []
}

// The character that this one is meant to look like, which for most is itself.
fn twin_of(character: Char) -> Char {
  match character {
    'Đ' | 'đ' => 'Ð'
    '‘' | '’' => '\''
    '“' | '”' => '"'
    '–' | '—' => '-'
    else => unicode.upper_char(character)
  }
}

test "each letter and sign looks like its twin, and like no other, nor like the box" {
  var looks = Map<List<u8>, Char>()
  for character in ['氷'] + alphabet() + "ŅŇŃŢŤĻĽĹĎ".char_list() {
    (look, twin) = (written("{character}"), twin_of(character))
    expect look == written("{twin}")
    expect looks.get_or_insert(look, twin) == twin
  }
}

test "a sign that's struck out is a box, and never its own opposite" {
  expect written(each("≠", "≮", "≯")) == written("氷")
}

// Whether every pixel of a box is lit, in any of the three places that one character can fill.
fn shows_box(text: Str, boxes: [List<u8>]) -> Bool {
  shown = written(text)
  boxes.any(lit => every index, level in lit { shown[index] >= level })
}

fn lone_boxes() -> List<List<u8>> { ["氷", " 氷", "  氷"].map(text => written(text)) }

test "a European letter or sign is called boxed exactly when its pixels show a box" {
  boxes = lone_boxes()
  for character in characters(0, 0x52f) + characters(0x1e00, 0x22ff) + characters(0xfb00, 0xfb06) {
    expect (first_boxed("{character}") == character) == shows_box("{character}", boxes)
  }
}

test "any character is called boxed exactly when its pixels show a box" (character: Char) {
  expect (first_boxed("{character}") == character) == shows_box("{character}", lone_boxes())
}
