test "each command is read" {
  expect parse("leaves 12") == :leaves(12)
  expect parse("shot a.tif") == :shot("a.tif")
  expect parse("retake b") == :retake("b", none)
  expect parse("retake b of a") == :retake("b", "a")
  expect parse("slip a") == :slip("a")
  expect parse("foldout a") == :foldout("a")
  expect parse("mark a 7") == :mark("a", 7)
  expect parse("missing 7") == :missing(7)
  expect parse("skip") == :skip
  expect parse("skip before a") == :late_skip("a", :before)
  expect parse("skip after a") == :late_skip("a", :after)
  expect parse("turn") == :turn
  expect parse("amend a foldout") == :amend("a", :foldout)
  expect parse("keep a") == :keep("a")
}

test "a reason is one or more words, with single spaces between them" {
  expect parse("reject a dark") == :reject("a", "dark")
  expect parse("reject a  thumb \tin   view # lower corner") == :reject("a", "thumb in view")
  expect parse(each("reject", "reject a", "reject a # dark")) fails Mistake {
    message: "expected `reject IMAGE REASON`",
  }
}

test "comments and spaces are ignored" {
  expect parse(each("", " \t", "# shot a")) is none
  expect parse("  shot\ta#1  # the title page") == :shot("a#1")
}

test "nothing that an editor shows as two lines is taken for one" {
  first = each("skip", "shot", "shot a", "shot a #", "shot a # torn", "# MS 41 ")
  line_break = each("\u{b}", "\u{c}", "\r", "\u{85}", "\u{2028}", "\u{2029}")
  second = each("shot b", "b", "# torn")
  expect parse("{first}{line_break}{second}") fails Mistake { .. }
}

test "a stray CR or a form feed at either end of a line hides nothing, and is ignored" {
  expect parse("{each("", "\r", "\u{c}")}shot a # torn{each("", "\r", "\u{c}")}") == :shot("a")
}

test "a comment may have tabs and right-to-left text" {
  expect parse("shot a #\t\u{202b}ספר\u{202c}") == :shot("a")
}

test "a count has to be a whole number" {
  count = each("", "-1", "+1", "1.5", "1 2", "72057594037927936", "99999999999999999999")
  expect parse("leaves {count}") fails Mistake { message: "expected `leaves COUNT`" }
}

test "a pickup names its page as the report does" {
  label = each("1r", "12v", "0.slip1r", "3.fold12v")
  expect parse("pickup a {label}") is some(:pickup("a", page)) and page.label() == label
}

test "a pickup needs a whole label" {
  label = each("1", "r", "1rr", "-1r", "1.r", "1.slipr", "1.slip0r", "1.flap1r", "1.fold1.slip1r")
  expect parse("pickup a {label}") fails Mistake { message: "expected `pickup IMAGE PAGE`" }
}

test "a line that can't be read says why" {
  expect parse("shoot a") fails Mistake { message: "there's no command named shoot" }
  expect parse("retake b a") fails Mistake { message: "expected `retake IMAGE [of EARLIER]`" }
  expect parse(each("skip before", "skip a", "skip over a", "skip after a b")) fails Mistake {
    message: "expected `skip [before|after IMAGE]`",
  }

  expect parse("shot a\0b") fails Mistake { message: "the line has a control character" }
  expect parse([0xff]) fails Mistake { message: "the line isn't UTF-8" }
}
