import ./samples { lettered_farm }

test "text wraps between words, and loses none" {
  font = Font { size: 10.0, color: "black" }
  expect wrapped(font, "one to the extraordinarily far field", 60.0)
    == ["one to the", "extraordinarily", "far field"]
}

test "the panel gives each field's next crop, the loops, and what's left out" {
  farm = lettered_farm("A:1 B:1 C:4", "after A: B\nafter B: A\nfield North: A\nfield South: C")
  shown = Html.join(Panel(Plan(farm, 3)).parts).xml()
  expect shown.contains(
    each(
      ">now A, next B (A)<",
      ">now C, on no loop<",
      ">no rotation of up to 3 years has C<",
      ">2 years: A, B<",
      ">C family: 4<",
    )
  )
}
