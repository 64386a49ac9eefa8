// Reads numbers as a player would. It shares no code with the modules that write them.

// A numerator and a denominator.
pub data Reading { top: Int, bottom: Int }

pub fn Reading.equals(self, top: Int, bottom: Int) -> Bool { @top * bottom == top * @bottom }

fn Reading.plus(self, whole: Int) -> Reading {
  Reading { top: whole * @bottom + @top, bottom: @bottom }
}

// Returns the text between the first `start` and the next `end`.
pub fn between(text: Str, start: Str, end: Str) -> Text {
  rest = text.cut_text(start).1 else panic("there's no {start} in {text}")
  (inside, some(_)) = rest.cut_text(end) else panic("there's no {end} in {rest}")
  inside
}

pub fn read_digits(digits: Str) -> Int { digits.to_int() else panic("{digits} isn't a number") }

// Reads "3", "7/12", "2 3/4" or "0.75".
pub fn read_figures(text: Str) -> Reading {
  if text.cut(' ') is (whole, some(rest)) { return read_figures(rest).plus(read_digits(whole)) }
  if text.cut('/') is (top, some(bottom)) {
    return Reading { top: read_digits(top), bottom: read_digits(bottom) }
  }

  (whole, places) = text.cut('.')
  Reading { top: read_digits("{whole}{places else ""}"), bottom: 10.pow(places?.size else 0) }
}

// Reads "seven twelfths" or "two and one half". The last word names the parts.
pub fn read_words(text: Str) -> Reading {
  if text.cut_text(" and ") is (whole, some(rest)) {
    return read_words(rest).plus(read_count(whole))
  }

  (count, some(name)) = text.cut_last(' ') else panic("{text} names no parts")
  top = read_count(count)
  (tens, last) = if name.cut('-') is (first, some(rest)) {
    (read_count(first), rest)
  } else {
    (0, name)
  }

  for (value, _, one, many) in number_names {
    if last == if top == 1 { one } else { many } { return Reading { top, bottom: tens + value } }
  }

  panic("{text} is misspelled")
}

fn read_count(text: Str) -> Int {
  var total = 0
  for word in text.replace("-", " ").words() {
    value = number_names.first_where(names => names.1 == word)?.0 else panic("{word} is misspelled")
    total = if value >= 100 { total * value } else { total + value }
  }

  total
}

// Each number, its name, and the names of one such part and of several.
const number_names: List<(Int, Text, Text, Text)> = [
  (1, "one", "first", "firsts"),
  (2, "two", "half", "halves"),
  (2, "two", "second", "seconds"),
  (3, "three", "third", "thirds"),
  (4, "four", "fourth", "fourths"),
  (5, "five", "fifth", "fifths"),
  (6, "six", "sixth", "sixths"),
  (7, "seven", "seventh", "sevenths"),
  (8, "eight", "eighth", "eighths"),
  (9, "nine", "ninth", "ninths"),
  (10, "ten", "tenth", "tenths"),
  (11, "eleven", "eleventh", "elevenths"),
  (12, "twelve", "twelfth", "twelfths"),
  (13, "thirteen", "thirteenth", "thirteenths"),
  (14, "fourteen", "fourteenth", "fourteenths"),
  (15, "fifteen", "fifteenth", "fifteenths"),
  (16, "sixteen", "sixteenth", "sixteenths"),
  (17, "seventeen", "seventeenth", "seventeenths"),
  (18, "eighteen", "eighteenth", "eighteenths"),
  (19, "nineteen", "nineteenth", "nineteenths"),
  (20, "twenty", "twentieth", "twentieths"),
  (30, "thirty", "thirtieth", "thirtieths"),
  (40, "forty", "fortieth", "fortieths"),
  (50, "fifty", "fiftieth", "fiftieths"),
  (60, "sixty", "sixtieth", "sixtieths"),
  (70, "seventy", "seventieth", "seventieths"),
  (80, "eighty", "eightieth", "eightieths"),
  (90, "ninety", "ninetieth", "ninetieths"),
  (100, "hundred", "hundredth", "hundredths"),
  (1000, "thousand", "thousandth", "thousandths"),
]

expect read_figures("2 3/4") == Reading { top: 11, bottom: 4 }
expect read_figures("1.05") == Reading { top: 105, bottom: 100 }
expect read_words("twenty twenty-firsts") == Reading { top: 20, bottom: 21 }
expect read_words("one and three hundred five thousandths") == Reading { top: 1305, bottom: 1000 }
