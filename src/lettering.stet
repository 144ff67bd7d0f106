// Writes on a canvas in capital letters, which are made of lines so that they suit any size.
import shading { Rgb, Vec2, vec2 }
import unicode
import ./canvas { Canvas }

// Each word is one stroke, and each pair of digits in it is a point: x from 0 to 4, and then y,
// from 2 at the top of a capital to 8 at the baseline. An unknown character is drawn as a box.
table strokes(symbol: Char) -> Str {
  ' '                => ""
  'A'                => "082248 1636"
  'B'                => "3544433202083847463505"
  'C'                => "4332120307183847"
  'D'                => "02224446280802"
  'E'                => "42020848 0535"
  'F'                => "420208 0535"
  'G'                => "43321203071838474525"
  'H'                => "0208 4248 0545"
  'I'                => "1232 2228 1838"
  'J'                => "4247381807"
  'K'                => "0208 4206 1548"
  'L'                => "020848"
  'M'                => "0802264248"
  'N'                => "08024842"
  'O'                => "123243473818070312"
  'P'                => "08023243443505"
  'Q'                => "123243473818070312 2649"
  'R'                => "08023243443505 2548"
  'S'                => "433212030415354647381807"
  'T'                => "0242 2228"
  'U'                => "020718384742"
  'V'                => "022842"
  'W'                => "0218243842"
  'X'                => "0248 4208"
  'Y'                => "022542 2528"
  'Z'                => "02420848"
  'Æ'                => "082242 222848 1636 2545"
  'Ø'                => "123243473818070312 0842"
  'Ð' or 'Đ'         => "12324347381812 0525"
  'Þ'                => "0208 033344463707"
  'Ŋ'                => "080246 42483929"
  'Ŧ'                => "0242 2228 1535"
  'Ł'                => "121848 0634"
  'Œ'                => "421203071848 2228 2545"
  '0'                => "123243473818070312 2525"
  '1'                => "132228 1838"
  '2'                => "03123243440848"
  '3'                => "03123243443525 354647381807"
  '4'                => "38320646"
  '5'                => "420204344547381807"
  '6'                => "32120307183847463505"
  '7'                => "024218"
  '8'                => "15040312324344351506071838474635"
  '9'                => "18384743321203041545"
  '.'                => "2828"
  ','                => "2819"
  ':'                => "2424 2727"
  '!'                => "2226 2828"
  '?'                => "03123243442526 2828"
  '-' or '–' or '—'  => "1535"
  '+'                => "0545 2327"
  '/'                => "0842"
  '('                => "32232738"
  ')'                => "12232718"
  '&'                => "4814132233340607182846"
  '\'' or '‘' or '’' => "2223"
  '"' or '“' or '”'  => "1213 3233"
  '«'                => "240526 442546"
  '»'                => "042506 244526"
  '°'                => "2233241322"
  ';'                => "2424 2719"
  '#'                => "1218 3238 0444 0646"
  '$'                => "4313041535463707 2228"
  '%'                => "0842 0212130302 3747483837"
  '*'                => "2327 0446 0644"
  '<'                => "430547"
  '='                => "0444 0646"
  '>'                => "034507"
  '@'                => "36342415264643321203071838"
  '['                => "32121838"
  '\\'               => "0248"
  ']'                => "12323818"
  '^'                => "042244"
  '_'                => "0949"
  '`'                => "1223"
  '{'                => "423223241526273848"
  '|'                => "2129"
  '}'                => "021223243526271808"
  '~'                => "05143645"
  else               => box
}

const box = "0242480802"

// An unknown accent is left off, since a box would hide its letter.
table accent_strokes(accent: Char) -> Str {
  '\u{300}'              => "1021"        // grave
  '\u{301}'              => "3021"        // acute
  '\u{302}'              => "112031"      // circumflex
  '\u{303}'              => "01103140"    // tilde
  '\u{304}'              => "1030"        // macron
  '\u{306}'              => "00113140"    // breve
  '\u{307}'              => "2020"        // dot
  '\u{308}'              => "1010 3030"   // diaeresis
  '\u{30a}'              => "2031221120"  // ring
  '\u{30b}'              => "2011 4031"   // double acute
  '\u{30c}'              => "102130"      // caron
  '\u{326}' or '\u{327}' => "282919"      // comma below, cedilla
  '\u{328}'              => "383949"      // ogonek
  else                   => ""
}

const letter_height: F32 = 6.0
const letter_pitch: F32 = 6.0

// An accent is drawn above or below the letter before it.
fn is_accent(symbol: Char) -> Bool { symbol is '\u{300}'..='\u{36f}' }

// The capitals, signs and accents that one character is drawn as.
fn parts_of(character: Char) -> List<Char> {
  // Unicode takes their slash for an accent, and without it they'd say the opposite.
  if character is '≠' | '≮' | '≯' { return [character] }
  unicode.nfd(unicode.upper("{character}")).char_list()
}

fn symbols_of(text: Str) -> List<Char> { text.char_list().flat_map(parts_of) }

fn shape_of(symbol: Char) -> Str {
  if is_accent(symbol) { accent_strokes(symbol) } else { strokes(symbol) }
}

// The first character that's drawn with a box, as the text has it.
pub fn first_boxed(text: Str) -> Char? {
  text.chars.first_where(character => parts_of(character).any(symbol => shape_of(symbol) == box))
}

fn count_without_accents(symbols: [Char]) -> F32 {
  F32(symbols.count(symbol => not is_accent(symbol)))
}

// A text's `size` is the height of its capitals, in pixels.
pub fn width_of(text: Str, size: F32) -> F32 {
  count_without_accents(symbols_of(text)) * letter_pitch * size / letter_height
}

// The largest size, up to `size`, at which the text would fit if each character were one letter.
// So ß, which is drawn as SS, doesn't make a name lower, and `write` makes it narrower instead.
pub fn size_to_fit(text: Str, size: F32, width: F32) -> F32 {
  full_width = count_without_accents(text.char_list()) * letter_pitch * size / letter_height
  if full_width <= width { size } else { size * width / full_width }
}

// `start` is at the text's left end, halfway up its capitals. A text that's wider than `room` is
// made narrower.
pub fn write(
  edit canvas: Canvas,
  text: Str,
  start: Vec2,
  size: F32,
  paint: Rgb,
  room: F32 = F32.max_value(),
) {
  full_width = width_of(text, size)
  scale = vec2(if full_width > room { room / full_width } else { 1.0 }, 1.0) * size / letter_height
  var letters = 0
  for symbol in symbols_of(text) {
    if not is_accent(symbol) { letters += 1 }

    // An accent with no letter before it goes on the first one, and not in front of the text.
    origin = start + vec2(F32(max(letters - 1, 0)) * letter_pitch + 1.0, -5.0).times(scale)
    for stroke in shape_of(symbol).words() {
      points = stroke.bytes.chunks(2)
        .map(pair => origin + vec2(F32(pair[0] - '0'), F32(pair[1] - '0')).times(scale))
      for index in 1..points.size {
        canvas.line(points[index - 1], points[index], 0.8 * scale.x, paint)
      }
    }
  }
}
