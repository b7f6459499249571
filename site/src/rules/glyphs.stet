// A small alphabet of single-line capitals.
//
// A glyph's strokes are separated by commas. Each pair of digits is a node, across and then down a
// grid from 0 to 8. A pair after "~" is a corner that the stroke curves toward without touching.
// Where two strokes meet they share a node, so that they stay joined when it's dragged.

pub table glyph(letter: Char) -> Str? {
  'A'  => "08 16 40 76 88, 16 76"
  'B'  => "04 00 30 ~70 72 ~74 34 04 08 38 ~88 86 ~84 34"
  'C'  => "82 ~80 40 ~00 02 06 ~08 48 ~88 86"
  'D'  => "00 08 38 ~88 85 83 ~80 30 00"
  'E'  => "80 00 04 08 88, 04 64"
  'F'  => "80 00 04 08, 04 64"
  'G'  => "82 ~80 40 ~00 02 06 ~08 48 ~88 86 84 44"
  'H'  => "00 04 08, 80 84 88, 04 84"
  'I'  => "10 40 70, 40 48, 18 48 78"
  'J'  => "30 80 86 ~88 48 ~08 06"
  'K'  => "00 04 08, 80 04 88"
  'L'  => "00 08 88"
  'M'  => "08 00 45 80 88"
  'N'  => "08 00 88 80"
  'O'  => "40 ~80 82 86 ~88 48 ~08 06 02 ~00 40"
  'P'  => "08 04 00 30 ~80 82 ~84 34 04"
  'Q'  => "40 ~80 82 85 ~86 77 ~68 48 ~08 06 02 ~00 40, 55 77 88"
  'R'  => "08 04 00 30 ~80 82 ~84 34 04, 34 88"
  'S'  => "81 ~70 40 ~00 02 ~03 44 ~85 86 ~88 48 ~18 07"
  'T'  => "00 40 80, 40 48"
  'U'  => "00 06 ~08 48 ~88 86 80"
  'V'  => "00 48 80"
  'W'  => "00 28 43 68 80"
  'X'  => "00 44 88, 80 44 08"
  'Y'  => "00 44 80, 44 48"
  'Z'  => "00 80 08 88"
  '0'  => "40 ~80 82 86 ~88 48 ~08 06 02 ~00 40, 82 06"
  '1'  => "12 40 48, 18 48 78"
  '2'  => "02 ~00 40 ~80 82 ~83 64 ~07 08 88"
  '3'  => "01 ~10 40 ~80 82 ~84 34 ~84 86 ~88 48 ~18 07"
  '4'  => "68 66 60 06 66 86"
  '5'  => "80 00 03 33 ~83 85 86 ~88 48 ~18 07"
  '6'  => "70 50 ~00 03 05 06 ~08 48 ~88 86 85 ~83 43 ~03 05"
  '7'  => "00 80 38"
  '8'  => "44 ~14 12 ~10 40 ~70 72 ~74 44 ~04 06 ~08 48 ~88 86 ~84 44"
  '9'  => "18 38 ~88 85 83 82 ~80 40 ~00 02 03 ~05 45 ~85 83"
  '?'  => "02 ~00 40 ~80 82 ~83 64 ~45 46, 48"
  '!'  => "40 46, 48"
  '-'  => "14 74"
  '.'  => "48"
  '\'' => "40 42"
  else => none
}
