// These tests call the real C code, in its sandbox.

fn labels(capture: Capture) -> Text { capture.entries().map(entry => entry.label()).join(" ") }

fn shoot_all(edit capture: Capture, images: Str) {
  for image in images.words() { _ = capture.shoot(image) }
}

test "the fronts count up, and the backs count down from the last front" {
  var capture = Capture.open()
  shoot_all(edit capture, "a b")
  capture.skip()
  capture.turn()
  shoot_all(edit capture, "c")
  capture.skip()
  shoot_all(edit capture, "d e f")
  expect labels(capture) == "1r 2r 3v 1v 0v -1v"
}

test "a redo replaces the shot before it, which stays in the register" {
  var capture = Capture.open()
  expect capture.redo("a") == 0
  expect capture.redo("b") == 1
  expect capture.shoot("c") == 2
  expect labels(capture) == "1r 1r 2r"
  expect capture.entries().map(entry => entry.is_replaced) == [true, false, false]
}

test "a corrected count only changes the backs that follow it" {
  var capture = Capture.open()
  capture.set_count(9)
  shoot_all(edit capture, "a b c")
  capture.turn()
  shoot_all(edit capture, "d")
  capture.set_count(4)
  shoot_all(edit capture, "e f")
  expect labels(capture) == "1r 2r 3r 3v 3v 2v"
}

test "a name that's taken is refused, and isn't counted" {
  var capture = Capture.open()
  shoot_all(edit capture, "a")
  expect capture.shoot("a") fails NameTaken {}
  expect capture.redo("a") fails NameTaken {}
  expect capture.shoot("b") == 1
  expect labels(capture) == "1r 2r"
  expect not capture.entries()[0].is_replaced
}

test "every shot can be found by name after the register has grown" {
  var capture = Capture.open()
  for shot in 0..1000 { expect capture.shoot("é{shot}") == shot }
  for shot, entry in capture.entries() {
    expect entry.image == "é{shot}" and capture.find(entry.image) == shot
  }

  expect capture.find("é1000") is none
}
