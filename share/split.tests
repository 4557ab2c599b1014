fn written(points: [Points]) -> Text { shares(points).map(share => "{share}").join(" ") }

expect written([]) == ""
expect written([0, 0]) == "0.00 0.00"
expect written([0.0001]) == "100.00"
expect written([200, 100]) == "66.67 33.33"
expect written([7, 7, 7]) == "33.33 33.33 33.33"
expect written([900_000_000_000_000, 0.0001]) == "100.00 0.00"
expect written([1, 19_999]) == "0.01 100.00"
