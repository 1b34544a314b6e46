test "angles go clockwise from the top" {
  expect point(10.0, pi / 6.0) == "5.0,-8.7"
  expect Arc { radius: 10.0, from: pi / 6.0, to: 7.5 * pi / 6.0 }.path()
    == "5.0,-8.7 A10.0,10.0 0 1 1 -7.1,7.1"
}

test "text in the lower half runs the other way, and is escaped" {
  font = Font { size: 10.0, color: "black" }
  upper = Arc { radius: 100.0, from: -0.5, to: 0.5 }.text(1, font, "Peas & <beans>").xml()
  lower = Arc { radius: 100.0, from: 2.5, to: 3.5 }.text(2, font, "Kale").xml()
  expect upper.contains("A96.5,96.5 0 0 1 ") and upper.contains(">Peas &amp; &lt;beans&gt;<")
  expect lower.contains("A103.5,103.5 0 0 0 ")
}
