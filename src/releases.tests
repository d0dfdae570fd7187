// Each release of a history of two layers, with bars between its name and its words.
fn rows(text: Str) -> List<Text> {
  parse("log", text, 2).map(release => "{release.name}|{release.words.join("|")}")
}

fn refusal(text: Str) -> Text {
  _ = parse("log", text, 2) catch e { return "{e.file}: {e.reason}" }
  ""
}

test "any run of spaces and tabs separates words, and a line may end in CR LF or in nothing" {
  expect rows("1.0 a b\r\n \t1.1\t\ta  c \r\n1.2 d c") == ["1.0|a|b", "1.1|a|c", "1.2|d|c"]
}

test "no other character separates words" {
  expect rows("1\u{a0}0 a\u{c}a b\n1.1 \u{feff}a b\u{b}b\n")
    == ["1\u{a0}0|a\u{c}a|b", "1.1|\u{feff}a|b\u{b}b"]
}

test "a CR doesn't end a line" {
  expect refusal("1.0 a b\r1.1 a c\r")
    == "log: line 1: expected 3 words, a name and one for each layer, but found 6"
}

test "blank lines and comments are skipped, but only a first word can start a comment" {
  expect rows("\u{feff}# name\n\n \t\r\n1#0 #a b\n  #1.1 a b\n1.2 a #\n") == ["1#0|#a|b", "1.2|a|#"]
}

test "releases stay in the order of their lines, even if they share a name" {
  expect rows("2 a b\n1 a b\n2 c d\n") == ["2|a|b", "1|a|b", "2|c|d"]
}

test "a line with too few words or too many is refused by its number, counting every line" {
  (line, found) = each(("1.1", 1), ("1.1 a", 2), ("1.1 a b c", 4), ("1.1 a b # why", 5))
  expect refusal("# name\r\n1.0 a b\n\n{line}\n1.2 a\n")
    == "log: line 4: expected 3 words, a name and one for each layer, but found {found}"
}

test "a history needs two releases" {
  expect refusal(each("", "\n\n", "1.0 a b\n", "1.0 a b\n# 1.1 a b\n"))
    == "log: it has fewer than two releases"
}

table Gap | text: Str {
  space   | " "
  tab     | "\t"
  cr      | "\r"
}

type MarkCount = Int where 0 <= it <= 2
type SkippedLine = absent | blank | comment

// How one release is written, with all that an editor or `cat` may put around its words.
data Spacing {
  byte_order_marks: MarkCount,
  indent: List<Gap>,
  between: (Gap, List<Gap>),
  trailing: List<Gap>,
  line_before: SkippedLine,
}

fn spaces(gaps: [Gap]) -> Text { gaps.map(gap => gap.text).join("") }

fn Spacing.write(self, words: [Str]) -> Text {
  start = "\u{feff}".repeat(@byte_order_marks) + spaces(@indent)
  skipped: Text = match @line_before {
    :absent => ""
    :blank => "{start}\n"
    :comment => "{start}# base patch\n"
  }

  skipped + start + words.join(@between.0.text + spaces(@between.1)) + spaces(@trailing)
}

test "whatever can't be seen around the words, the releases are the same" (
  first: Spacing,
  second: Spacing,
  ends_with_newline: Bool,
) {
  text = first.write(["1.0", "a", "b"]) + "\n" + second.write(["1.1", "a", "c"])
  expect rows(if ends_with_newline { text + "\n" } else { text }) == ["1.0|a|b", "1.1|a|c"]
}
