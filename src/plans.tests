import random
import ./fixtures { from_replies, to_replies }
import ./interview
import ./model { Reply, World }
import ./plan_model { Route, Wish }

fn goals_of(wish: Wish) -> Goals {
  Goals {
    at_most: wish.at_most.map(((region, band)) => goals.BandGoal { region, band }),
    without: wish.without.map(((region, notice)) => goals.NoticeGoal { region, notice }),
    keep: wish.keep,
  }
}

fn check_plan(plan: Plan, route: Route, world: World) {
  expect plan.changes == route.lost.map((((question, option), to)) => {
    Change { answer: Answer { question, option }, to: Size.of(to) }
  })

  expect plan.pitfalls == route.warnings.map(warning => {
    tests = warning.parts.map(part => Test { question: part.question, choices: part.options })
    Pitfall { region: warning.region, row: warning.row, when: Condition { tests } }
  })

  expect plan.outlooks.size == world.regions.size
  for index, land in world.regions {
    bands = route.careful.map(app => model.band(land.rules, app))
    expect bands.min() == plan.outlooks[index].lowest
      and bands.max() == plan.outlooks[index].highest
  }
}

fn check_advice(form: Questionnaire, world: World, replies: [Reply], wish: Wish) {
  given = from_replies(replies)
  if world.apps(replies).is_empty() {
    expect reach(form, given, goals_of(wish)) is :blocked(found)
      and interview.assess(form, given) == :blocked(found)
    return
  }

  if wish.unanswered(world, replies) is not none {
    expect reach(form, given, goals_of(wish)) fails InvalidGoals { .. }
    return
  }

  advice = reach(form, given, goals_of(wish))
  expect advice is :plan(_, set_aside) | :out_of_reach(_, set_aside)
    and to_replies(set_aside) == world.set_aside(replies)
  match (advice, wish.route(world, replies)) {
    (:plan(plan, _), some(route)) => check_plan(plan, route, world)
    (:out_of_reach(keeping, _), none) => wish.check_obstacle(world, replies, to_replies(keeping))
    else => panic("the model disagrees on whether the goals can be reached")
  }
}

test "the advice agrees with the model" (seed: u64, is_large: Bool) {
  var rng = random.new(seed)
  world = model.world(edit rng, is_large)
  form = questionnaire.parse(world.json())
  for _ in 0..10 {
    replies = plan_model.draw_replies(edit rng, world)
    check_advice(form, world, replies, plan_model.draw_wish(edit rng, world, replies))
  }
}

test "the drawn goals call for every kind of step" {
  var rng = random.new(1), routes = List<Route>()
  for _ in 0..200 {
    world = model.world(edit rng, is_large: true)
    replies = plan_model.draw_replies(edit rng, world)
    if world.apps(replies).is_empty() { continue }
    routes.push(plan_model.draw_wish(edit rng, world, replies).route(world, replies) else continue)
  }

  expect routes.any(route => route.lost.size >= 3)
  expect routes.any(route => route.lost.any(((_, to)) => to < 0))
  expect routes.any(route => not route.lost.is_empty() and route.warnings.size >= 2)
}
