import ./helpers { clinic, plan_of, two_districts }
import ./plan { Site }

test "a level adds up the peaks and the space of its sites" {
  expect Outlook.of(two_districts()).levels() == [
    Level { peak: 0, space: 100 },
    Level { peak: 8, space: 200 },
    Level { peak: 16, space: 300 },
  ]
}

test "a level counts the boxes that don't fit too" {
  tree = plan_of([Site { ..clinic("Gahini", none), space: 1 }])
  expect Outlook.of(tree).levels() == [Level { peak: 4, space: 1 }]
}
