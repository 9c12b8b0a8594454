import ./fixtures { pm, sheet_of }
import ./spans { Span }

const gap = Visit { room: 1, span: Span { from: pm(4, 0), to: pm(4, 15) } }

fn can_cover(bea: Str, cy: Str) -> Text {
  staff = [("Ann", "Red", "3-6"), ("Bea", "Blue", bea), ("Cy", "Blue", cy)]
  spare_adult(sheet_of([(9, "Blue", "3-6")], staff), :monday, gap)?.name else "nobody"
}

test "an adult has to be spare for every minute of the shortage" {
  expect can_cover("3-6", "4-4:15") == "Bea"
  expect can_cover("3-6", "4-4:14") == "nobody"
  expect can_cover("3-6", "3-6, break 3:45-4:01") == "nobody"
}

test "an adult who is booked in a room isn't booked again" {
  expect can_cover("Blue 3-6", "3-6") == "Cy"
  expect can_cover("3-6, Green 4-5", "3-6") == "nobody"
}
