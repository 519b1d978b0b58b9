// Holds the server to src/model.tests, through runs of actions that src/comparison.tests sends to
// both.
import random
import /src/comparison { Action, Draft, Season }
import /src/main { with_server }
import ./helpers/sending { add_partners, add_person, director }

with main

type Actions = List<Action> where it.size <= 10

fn compare_with_model(season: Season, actions: [Action]) {
  with_server(() => {
    add_partners()
    olga = add_person("olga", :operator).client
    astronomers = [add_person("ann", :astronomer), add_person("bob", :astronomer)]
    comparison.run(director(), olga, astronomers, season, actions)
  })
}

test "the server agrees with a plain model" (season: Season, first: [Draft; 4], then: Actions) {
  set_time_limit(5m)
  compare_with_model(season, first.map(draft => Action.add(draft)) + then)
}

// Generated inputs are short, and a quick run tries few of them, so they miss most overlaps.
test "the server agrees with a plain model over a long run" {
  set_time_limit(5m)
  seed = each(0..4)
  var rng = random.new(seed)
  compare_with_model(
    comparison.random_season(seed),
    List.filled_by(215, _ => comparison.random_action(edit rng)),
  )
}

// Only the first night's date is past as a season begins. Each day lets another semester close.
test "the server agrees with a plain model as semesters are closed and reopened" {
  set_time_limit(5m)
  seed = each(0..4)
  var rng = random.new(seed)
  var actions: List<Action> = [:wait(16)]
  for _ in 0..4 {
    actions += List.filled_by(10, _ => comparison.random_action(edit rng))
    actions += List.filled_by(35, _ => comparison.random_action_or_closing(edit rng))
    actions.push(:wait_a_day)
  }

  compare_with_model(comparison.random_season(seed), actions)
}

test "the server agrees with a plain model as teams change" {
  set_time_limit(5m)
  seed = each(0..4)
  var rng = random.new(seed)
  var actions = List<Action>()
  for round in 0..20 {
    actions += List.filled_by(3, _ => comparison.random_action_or_closing(edit rng))
    actions.push(comparison.random_change_of_team(edit rng))
    actions.push(if round < 15 { :wait(2) } else { :wait_a_day })
  }

  compare_with_model(comparison.random_season(seed), actions)
}

test "the server agrees with a plain model about slips" {
  set_time_limit(5m)
  seed = each(0..4)
  var rng = random.new(seed)
  var actions: List<Action> = [:wait(16), :wait(16)]
  for _ in 0..15 {
    actions.push(comparison.random_action(edit rng))
    actions.push(comparison.random_far_moon(edit rng))
    actions.push(comparison.random_correction_without_programs(edit rng))
  }

  compare_with_model(comparison.random_season(seed), actions)
}
