test "spaces and tabs part the words, except in quotes" {
  expect split_words(" hang\t2  \"6\"\" fresnel\"\t12 ") == ["hang", "2", `6" fresnel`, "12"]
  expect split_words(`6" a"b #1 20' c\d`) == [`6"`, `a"b`, "#1", "20'", `c\d`]
  expect split_words(`"" """" "a"""`) == ["", `"`, `a"`]
  expect split_words("a\u{a0}b") == ["a\u{a0}b"]
}

test "a quote has to be closed, at the end of its word" {
  expect split_words(each(`"`, `a "b c`, `"a""`, `"""`)) fails :unclosed_quote
  expect split_words(each(`"a"b`, `""a`, `"6" fresnel" "a"#`)) fails :text_after_quote
}

test "any words can be quoted, and are read back as they were" (words: List<Text>) {
  quoted = words.map(word => "\"{word.replace(`"`, `""`)}\"")
  expect split_words(quoted.join(each(" ", "\t", " \t "))) == words
}

table Piece    | text: Text | is_wrong_quote: Bool {
  letter       | "a"        | false
  dash         | "\u{2014}" | false
  apostrophe   | "'"        | true
  left_single  | "‘"        | true
  right_single | "’"        | true
  left_double  | "“"        | true
  right_double | "”"        | true
}

type Pieces = List<Piece> where it.size > 0

test "a word keeps another kind of quote only after its start, or inside double quotes" (
  drawn: List<(Pieces, Bool)>,
) {
  var line = "", words = List<Text>(), is_wrong = false
  for (pieces, is_quoted) in drawn {
    word = pieces.map(piece => piece.text).join("")
    line += if is_quoted { "\"{word}\" " } else { "{word}\t" }
    words.push(word)
    if pieces[0].is_wrong_quote and not is_quoted { is_wrong = true }
  }

  if is_wrong {
    expect split_words(line) fails :wrong_quote
  } else {
    expect split_words(line) == words
  }
}

test "blank lines and comments are skipped, but counted" {
  plan = parse("\u{feff}# \"Lear\r\n\r\nrelease 1\r\n \t\n\t #release 2\n\trelease 3")
  expect plan.steps() == [:log(:change(1, :release)), :log(:change(3, :release))]
  expect plan.lines.map(line => line.number) == [3, 6]
  expect parse(each("", "\u{feff}", "\n \n# release 1\n")) fails :no_steps
}

test "only a change is a step" {
  line = each("status", "out", "changes 1", "fit 5", "audit", "plan a", "help", "release 1 -h")
  expect parse("release 1\n{line}\nrelease") fails :bad_line(2, :not_a_step)
}

test "a step's words are checked as a command's are" {
  line = each(
    "hung 1",
    "release",
    "release 1 # done",
    `"#" release 1`,
    `opening ""`,
    "opening Lear\u{a0}",
    "opening a\u{1b}b",
    "bricks 1",
    "hang 1 drop 5 --add 1 --pull 1",
    "hang 1 drop 5 --try",
    "move 1 drop 1",
  )
  expect parse(line) fails :bad_line(1, :wrong_words(_))
}

test "a name that looks like an option can follow --, and isn't taken for a repeat" {
  expect parse_step("hang 1 --add 2 -- --add 5") == :log(:change(1, :hang("--add", 5, 2)))
  expect parse_step(`hang 1 drop 5 "--add" 2 --add=2 --`) fails :given_twice("--add")
}

test "no text makes the parser panic" (text: Text) {
  _ = parse(each("", "opening ", "hang 1 \"") + text) catch _ { return }
}

test "a lone CR is refused in a name, and at the end of the file" {
  line = each("opening a\rb", "release 2\r", "# done\r", "\r")
  expect parse("release 1\r\n{line}") fails :bad_line(2, :odd_line_break)
}

table Ending          | text: Text | is_allowed: Bool {
  lf                  | "\n"       | true
  crlf                | "\r\n"     | true
  cr                  | "\r"       | false
  cr_crlf             | "\r\r\n"   | false
  vt                  | "\u{b}"    | false
  ff                  | "\u{c}"    | false
  next_line           | "\u{85}"   | false
  line_separator      | "\u{2028}" | false
  paragraph_separator | "\u{2029}" | false
}

// The comment's characters share bytes with the line breaks.
table Line | text: Text {
  step     | "release 1"
  comment  | "# \u{c5}\u{2026}"
  blank    | " "
}

test "a plan has each step that an editor shows, or is refused at its first odd line break" (
  lines: List<(Line, Ending)>,
) {
  text = "release 1\n" + lines.map(((line, ending)) => line.text + ending.text).join("")
  if lines.find_where(((_, ending)) => not ending.is_allowed) is some(index) {
    expect parse(text) fails :bad_line(index + 2, _)
  } else {
    expect parse(text).steps().size == 1 + lines.count(((line, _)) => line is :step)
  }
}
