// Submitting and correcting plays, one at a time or by the half-inning.
import json
import tasks
import server/scenarios { kill, start, wait }
import /src/baseball { Play }
import /src/main
import ./helpers {
  ada, admin, at, bo, cy, expect_refused, home_run, play, race, sheet, submit, submit_play,
  three_outs, turn, with_field, with_game, with_one_home_run,
}

with main

test "a half-inning is saved whole, outlasts a kill, and can be replaced or cleared" {
  with_game(scorer => {
    path = "/games/1/innings/1/top"
    plays = [Play { ..home_run(ada), description: "Over the wall" }] + three_outs(bo)
    expect scorer.put(path, sheet(plays)).body == `{"plays":4,"runs":1,"is_complete":true}`
    kill()
    start([])
    expect scorer.get(path).body == sheet(plays)
    expect scorer.get("/games/1/innings/1/bottom").body == sheet([])

    submit(scorer, path, [home_run(cy)])
    expect scorer.get(path).body == sheet([home_run(cy)])
    expect scorer.delete("/games/1").text_at("code") == "has_plays"
    submit(scorer, path, [])
    expect scorer.delete("/games/1").status() == 204
    expect scorer.get(path).status() == 404 and scorer.put(path, sheet(plays)).status() == 404
  })
}

test "plays come one at a time, in order, and a correction has to fit its neighbors" {
  with_game(scorer => {
    outs = three_outs(bo)
    expect submit_play(scorer, 2, outs[0]).text_at("code") == "play_missing"
    expect submit_play(scorer, 1, home_run(ada)).body == `{"plays":1,"runs":1,"is_complete":false}`
    expect submit_play(scorer, 2, outs[1]).text_at("code") == "does_not_follow"
    for index, out in outs { expect submit_play(scorer, index + 2, out).status() == 200 }

    refusal = submit_play(scorer, 1, play(ada, at(0), at(0, :third)))
    expect refusal.status() == 422
    expect refusal.text_at("error") == "play 2: it doesn't start where the play before it ended"
    expect submit_play(scorer, 1, home_run(10)).text_at("code") == "unknown_player"
    expect submit_play(scorer, 1, home_run(cy)).status() == 200
    expect scorer.get("/games/1/innings/1/top").body == sheet([home_run(cy)] + outs)
  })
}

test "runners can't go backward, though the batter may end up behind a runner who is out" {
  with_game(scorer => {
    for backward in [
      play(ada, at(0, :third), at(0, :first), kind: :running),
      play(ada, at(0, :second_third), at(0, :first_third), kind: :running),
      play(ada, at(0, :third), at(0, :first_second)),
    ] {
      for refusal in [
        submit_play(scorer, 1, backward),
        scorer.put("/games/1/innings/1/top", sheet([backward])),
      ] {
        expect refusal.status() == 422 and refusal.text_at("code") == "ran_backward"
      }
    }

    expect scorer.get("/games/1/innings/1/top").body == sheet([])
    expect submit_play(scorer, 1, play(ada, at(0, :third), at(1, :second))).status() == 200
  })
}

test "a description has at most 200 characters, and a correction that has none clears it" {
  with_game(scorer => {
    path = "/games/1/innings/1/top/plays/1"
    submit(scorer, "/games/1/innings/1/top", turn(ada, 1))
    described = json.encode(Play { ..home_run(ada), description: "Over the wall" })
    expect scorer.put(path, described).status() == 200

    too_long = with_field(described, "description", json.quote("x".repeat(201)))
    expect_refused(scorer.put(path, too_long), "description")
    expect scorer.get(path).text_at("description") == "Over the wall"

    expect scorer.put(path, with_field(described, "description", none)).status() == 200
    cleared = scorer.get(path)
    expect cleared.status() == 200 and not cleared.contains("description")
  })
}

test "a game has no 100th inning" {
  with_game(scorer => {
    expect scorer.put("/games/1/innings/99/top", sheet([])).status() == 200
    expect scorer.put("/games/1/innings/100/top", sheet([])).status() == 404
  })
}

// ## Retries and races

test "a play counts once, though it's retried or several scorers send it at once" {
  with_game(scorer => {
    _ = simulate(only: [:lost_reply], () => submit_play(scorer, 1, home_run(ada)))
    expect submit_play(scorer, 1, home_run(ada)).int_at("runs") == 1
    expect tasks.map_index(3, _ => submit_play(scorer, 2, home_run(bo)).int_at("runs")) == [2, 2, 2]
  })
}

test "a late retry undoes a correction, unless it repeats an idempotency key within a day" {
  path = each("/games/1/innings/1/top", "/games/1/innings/1/top/plays/1")
  body = if path.ends_with("top") { sheet([home_run(ada)]) } else { json.encode(home_run(ada)) }
  with_game(scorer => {
    keyed = scorer.with_header("idempotency-key", "the first play")
    first = keyed.put(path, body)
    expect first.status() == 200
    expect submit_play(keyed, 1, home_run(cy)).text_at("code") == "key_reused"

    for (retrier, delay, batter) in [(keyed, 23h, 2), (scorer, 0s, 1), (keyed, 2h, 1)] {
      expect submit_play(admin(), 1, home_run(bo)).status() == 200
      wait(delay)
      expect retrier.put(path, body).body == first.body
      expect scorer.get("/games/1/innings/1/top").body == sheet([home_run(batter)])
    }
  })
}

test "a correction and a next play that contradict each other aren't both saved" {
  set_time_limit(5m)
  with_one_home_run(scorer => {
    rivals = [play(ada, at(0), at(0, :third)), home_run(bo)]
    statuses = race(index => submit_play(scorer, index + 1, rivals[index]))

    expect statuses.sorted() == [200, 422]
    saved: List<Play> = if statuses[0] == 200 { [rivals[0]] } else { [home_run(ada), rivals[1]] }
    expect scorer.get("/games/1/innings/1/top").body == sheet(saved)
  })
}

test "a correction and a next play that fit together are both saved" {
  set_time_limit(5m)
  with_one_home_run(scorer => {
    plays = [home_run(bo), home_run(cy)]
    expect race(index => submit_play(scorer, index + 1, plays[index])) == [200, 200]
    expect scorer.get("/games/1/innings/1/top").body == sheet(plays)
  })
}
