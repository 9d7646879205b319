import ./helpers { clinic, plan_of }
import ./plan { Plan }
import ./samples { two_districts }

fn settled(tree: Plan) -> Outlook { Outlook.of(Replay.of(tree), Replay.of(tree)) }

test "a level adds up the peaks and the space of its sites" {
  expect settled(two_districts()).levels() == [
    Level { peak: 0, space: 100 },
    Level { peak: 8, space: 200 },
    Level { peak: 16, space: 300 },
  ]
}

test "a level counts the boxes that don't fit too" {
  tree = plan_of(10, [clinic("Gahini", none, space: 1)])
  expect settled(tree).levels() == [Level { peak: 4, space: 1 }]
}
