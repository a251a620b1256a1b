// Values at the ends of their ranges, where a formula or a picture's scale could overflow.
table Magnitude | text: Str {
  least         | "0.000001"
  ordinary      | "1.5"
  greatest      | "1e9"
}

table Layout | first: Str                        | second: Str {
  tiny       | "[[0, 0], [0.000001, 0]]"         | "[[0.000001, 0], [0.000002, 0.000001]]"
  tiny_far   | "[[99999, 0], [99999.000001, 0]]" | "[[99999, 0.000002], [99999, 0.000001]]"
  ordinary   | "[[0, 0], [3, 0]]"                | "[[3, 0], [3.000001, 0], [8, 1]]"
  huge       | "[[-1e5, -1e5], [1e5, 1e5]]"      | "[[0, 0], [1e5, -1e5]]"
}

table View | ranges: Str {
  default  | ""
  vast     | `, "x_km": [-1e9, 1e9], "y_km": [0, 0.000001]`
  remote   | `, "x_km": [999999999.999999, 1e9], "y_km": [0, 0.000001]`
}

test "extreme values give finite results, or a failure that says why" (
  layout: Layout,
  view: View,
  sizes: [Magnitude; 5],
) {
  source = """
    \{
      "shear_modulus_gpa": {sizes[0].text},
      "patch_length_km": {sizes[1].text},
      "background": \{ "shear_xz_mpa": 0, "shear_yz_mpa": -{sizes[2].text}, "normal_mpa": 1 },
      "faults": [
        \{ "name": "A", "trace_km": {layout.first}, "friction": 0 },
        \{ "name": "B", "trace_km": {layout.second}, "friction": {sizes[3].text} }
      ],
      "imposed": \{ "fault": "A", "slip_m": {sizes[4].text} },
      "map": \{ "points": 4 {view.ranges} }
    }
    """

  results = run(source, 50) catch failure {
    match failure {
      :refused(message) => expect message.starts_with("there would be more than 50 patches")
      // Only stresses too large for a float to hold to a pascal may go unsolved here.
      :unsolved(_) => expect [sizes[0], sizes[2], sizes[4]].has(:greatest)
    }

    return
  }

  expect results.files.size == 4
  for file in results.files {
    text = file.contents.lower_ascii()
    expect not text.contains("nan") and not text.contains("inf")
  }
}
