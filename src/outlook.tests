import ./helpers { two_districts }

test "a level adds up the peaks and the space of its sites" {
  expect Outlook.of(two_districts()).levels() == [
    Level { peak: 0, space: 100 },
    Level { peak: 8, space: 200 },
    Level { peak: 16, space: 300 },
  ]
}
