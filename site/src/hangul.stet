// Letters Korean words as pen strokes, so that a cover's title needs no Korean font.
//
// A letter is written as its strokes, with commas between them. A stroke is a row of points, each
// an x and a y from 0 to 8, and one that begins with "o" is a ring between two corners.

table consonant_strokes(letter: Char) -> Str {
  'ㄱ' => "00 80 88"
  'ㄴ' => "00 08 88"
  'ㄷ' => "80 00 08 88"
  'ㄹ' => "00 80 84 04 08 88"
  'ㅁ' => "00 80 88 08 00"
  'ㅂ' => "00 08 88 80,03 83"
  'ㅅ' => "40 43 08,43 88"
  'ㅇ' => "o00 88"
  'ㅈ' => "00 80,40 43 08,43 88"
  'ㅊ' => "02 82,40 44 08,44 88"
  'ㅋ' => "00 80 88,04 84"
  'ㅌ' => "80 00 08 88,04 74"
  'ㅍ' => "00 80,08 88,20 28,60 68"
  'ㅎ' => "40 41,01 81,o13 78"
  else => ""
}

// A vowel has strokes below its consonant, beside it, or both. These are in Unicode's order.
table Vowel | below: Str          | beside: Str {
  a         | ""                  | "20 28,24 84"
  ae        | ""                  | "10 18,14 84,80 88"
  ya        | ""                  | "20 28,22 82,25 85"
  yae       | ""                  | "10 18,12 82,15 85,80 88"
  eo        | ""                  | "60 68,04 64"
  e         | ""                  | "20 28,04 24,80 88"
  yeo       | ""                  | "60 68,02 62,05 65"
  ye        | ""                  | "30 38,02 32,05 35,80 88"
  o         | "08 88,41 48"       | ""
  wa        | "08 88,41 48"       | "20 28,24 84"
  wae       | "08 88,41 48"       | "10 18,14 84,80 88"
  oe        | "08 88,41 48"       | "50 58"
  yo        | "08 88,21 28,61 68" | ""
  u         | "03 83,43 48"       | ""
  wo        | "03 83,43 48"       | "60 68,07 67"
  we        | "03 83,43 48"       | "30 38,07 37,80 88"
  wi        | "03 83,43 48"       | "50 58"
  yu        | "03 83,23 28,63 68" | ""
  eu        | "06 86"             | ""
  ui        | "06 86"             | "50 58"
  i         | ""                  | "50 58"
}

// The consonants that can begin and end a syllable, also in Unicode's order.
const initials = "ㄱ ㄱㄱ ㄴ ㄷ ㄷㄷ ㄹ ㅁ ㅂ ㅂㅂ ㅅ ㅅㅅ ㅇ ㅈ ㅈㅈ ㅊ ㅋ ㅌ ㅍ ㅎ"
const finals = " ㄱ ㄱㄱ ㄱㅅ ㄴ ㄴㅈ ㄴㅎ ㄷ ㄹ ㄹㄱ ㄹㅁ ㄹㅂ ㄹㅅ ㄹㅌ ㄹㅍ ㄹㅎ ㅁ ㅂ ㅂㅅ ㅅ ㅅㅅ ㅇ ㅈ ㅊ ㅋ ㅌ ㅍ ㅎ"

data Syllable { initial: Text, vowel: Vowel, final: Text }

fn take_apart(block: Char) -> Syllable? {
  if block is not '가'..='힣' { return none }
  number = Int(block) - Int('가')
  Syllable {
    initial: initials.split(' ').list()[number / 28 / 21],
    vowel: Vowel.all[number / 28 % 21],
    final: finals.split(' ').list()[number % 28],
  }
}

data Frame { x: Int, y: Int, width: Int, height: Int }

fn Frame.place(self, point: Str) -> (Int, Int) {
  digits = point.to_int() else panic("a point is two digits")
  (@x + digits / 10 * @width / 8, @y + digits % 10 * @height / 8)
}

fn Frame.ring(self, corners: Str) -> Text {
  (left, top) = @place(corners[..2])
  (right, bottom) = @place(corners[3..])
  arc = "a{F64(right - left) / 2.0} {F64(bottom - top) / 2.0} 0 0 0"
  "M{left} {(top + bottom) / 2}{arc} {right - left} 0{arc} {left - right} 0"
}

fn Frame.draw(self, strokes: Str) -> Text {
  var path = ""
  for stroke in strokes.split(',') {
    if stroke.strip_prefix("o") is some(corners) {
      path.add(@ring(corners))
    } else if not stroke.is_empty() {
      points = stroke.split(' ').list().map(point => @place(point))
      path.add("M" + points.map(((x, y)) => "{x} {y}").join("L"))
    }
  }

  path
}

// Two consonants share the frame side by side.
fn Frame.draw_consonants(self, letters: Str) -> Text {
  gap = 14
  var path = "", x = @x
  for letter in letters.chars {
    step = (@width + gap) / letters.char_count()
    path.add(Frame { ..self, x, width: step - gap }.draw(consonant_strokes(letter)))
    x += step
  }

  path
}

// A syllable is 100 wide and 112 high. A final consonant takes the bottom third, and the vowel
// takes the right or the bottom of the rest.
fn Syllable.draw(self, x: Int, y: Int) -> Text {
  height = if @final.is_empty() { 112 } else { 60 }
  has_beside = not @vowel.beside.is_empty()
  initial_height = if @vowel.below.is_empty() { height * 4 / 5 } else { height * 4 / 7 }
  initial = Frame {
    x: if has_beside { x } else { x + 14 },
    y: if @vowel.below.is_empty() { y + height / 14 } else { y },
    width: if has_beside { 52 } else { 72 },
    height: initial_height,
  }

  below = Frame {
    x,
    y: y + initial_height + 6,
    width: if has_beside { 60 } else { 100 },
    height: height - initial_height - 6,
  }

  initial.draw_consonants(@initial)
    + below.draw(@vowel.below)
    + Frame { x: x + 66, y, width: 34, height }.draw(@vowel.beside)
    + Frame { x: x + 18, y: y + 77, width: 68, height: 37 }.draw_consonants(@final)
}

// An SVG path with each word on its own line. Whatever isn't a Korean syllable is skipped.
pub fn lettering(words: Str) -> Text {
  var path = "", x = 0, y = 0
  for block in words.chars {
    if block == ' ' { (x, y) = (0, y + 146) }
    syllable = take_apart(block) else continue
    path.add(syllable.draw(x, y))
    x += 124
  }

  path
}
