// These tests write rows as no route does, to see that the database keeps the rules by itself.
import fake_net
import sql
import server/db { Db, Schema }
import server/test_db
import ./baseball { Kind, Runners, Situation }
import ./model

with fake_net.Network = test_db.network(),
  Net = fake_net.FakeNet {},
  test_db.TestDb = test_db.new(Migrations.steps)

pub const one_game: List<Sql> = [
  "insert into team (name) values ('Owls'), ('Elks')",
  "insert into ballpark (name) values ('North Field')",
  "insert into player (name) select 'Player ' || id from generate_series(1, 9) id",
  """
    insert into game (date, number, ballpark_id, home_team_id, away_team_id)
    values ('2026-04-01', 1, 1, 2, 1)
    """,
]

// The top has a walk, a home run and three outs. The bottom is cut short after a home run and two.
pub const first_inning: Sql = """
  insert into play values
    (1, 1, 'top', 1, 'batting', 1, 2, 'left', 0, 'empty', 0, 'first', 0, null, 2),
    (1, 1, 'top', 2, 'batting', 1, 2, 'left', 0, 'first', 0, 'empty', 2, null, 2),
    (1, 1, 'top', 3, 'batting', 1, 2, 'left', 0, 'empty', 1, 'empty', 0, null, 0),
    (1, 1, 'top', 4, 'batting', 1, 2, 'left', 1, 'empty', 2, 'empty', 0, null, 0),
    (1, 1, 'top', 5, 'batting', 1, 2, 'left', 2, 'empty', 3, 'empty', 0, null, 0),
    (1, 1, 'bottom', 1, 'batting', 2, 1, 'left', 0, 'empty', 0, 'empty', 1, null, null),
    (1, 1, 'bottom', 2, 'batting', 2, 1, 'left', 0, 'empty', 1, 'empty', 0, null, null),
    (1, 1, 'bottom', 3, 'batting', 2, 1, 'left', 1, 'empty', 2, 'empty', 0, null, null)
  """

// Postgres's codes for a write that breaks a check, and one of db_rules.
const broke_check: Str = "23514"
const broke_rule: Str = "23R01"

// Tries each write on a game's first inning, and returns "saved" or the code of its refusal.
fn outcomes(writes: [Sql]) -> List<Text> {
  test_db.connect(connection => with db.Pool = db.new_pool(), Db = connection {
    for statement in one_game + [first_inning] { _ = db.execute(db.unchecked(statement)) }
    writes.map(write => {
      db.transaction(tx => tx.execute(db.unchecked(write))) catch e { return "{e.code}" }
      "saved"
    })
  })
}

test "a half-inning that was cut short can't be saved with runs for the table" {
  expect outcomes([
    "update play set runs_to_end = runs where half = 'bottom'",
    "update play set runs_to_end = 0 where half = 'bottom' and number = 3",
    "delete from play where half = 'top' and number = 5",
    "update play set outs_after = 2, runners_after = 'first' where half = 'top' and number = 5",
  ]) == List<Text>.filled(4, broke_rule)
}

test "a complete half-inning can't be saved without the runs that followed each play" {
  expect outcomes([
    "update play set runs_to_end = null where half = 'top'",
    "update play set runs_to_end = 3 where half = 'top' and number = 1",
    "update play set runs_to_end = runs where half = 'top'",
    """
      insert into play
      values (1, 1, 'bottom', 4, 'batting', 2, 1, 'left', 2, 'empty', 3, 'empty', 0, null, 0)
      """,
  ]) == List<Text>.filled(4, broke_rule)
}

test "plays that don't follow one another can't be saved" {
  expect outcomes([
    "delete from play where half = 'bottom' and number = 1",
    "delete from play where half = 'bottom' and number = 2",
    "update play set number = 4 where half = 'bottom' and number = 3",
    "update play set number = number - 10 where half = 'bottom'",
    "update play set inning = 2 where half = 'bottom' and number = 3",
    "update play set inning = 2, number = 1 where half = 'bottom' and number = 3",
    "update play set runners_after = 'second' where half = 'top' and number = 1",
    "update play set outs_before = 0, outs_after = 1 where half = 'bottom' and number = 3",
    """
      insert into play
      values (1, 1, 'top', 6, 'batting', 1, 2, 'left', 0, 'empty', 1, 'empty', 0, null, null)
      """,
  ]) == List<Text>.filled(9, broke_rule)
}

test "a half-inning can be moved, shortened or cleared if it still hangs together" {
  expect outcomes([
    "update play set inning = 2 where half = 'top'",
    "delete from play where half = 'bottom' and number = 3",
    "delete from play",
  ]) == ["saved", "saved", "saved"]
}

test "nobody can be saved as batting against themselves" {
  expect outcomes(["update play set pitcher_id = batter_id"]) == [broke_check]
}

test "a game can't be saved with a misspelled stage, which no report would count" {
  expect outcomes(["update game set stage = 'Regular'", "update game set stage = 'postseason'"])
    == [broke_check, "saved"]
}

test "the admin's account can't be saved with a second token" {
  expect outcomes(["update account set token_hash = sha256('a token')"]) == [broke_check]
}

// A copy of the table has its checks but not its rules, so each row stands alone. This offers it
// every play that can be written.
const offer_every_play: Sql = """
  do $$
  declare
    arrangements text[] := '\{empty, first, second, third, first_second, first_third, second_third,
      loaded}';
    offer record;
  begin
    create table lone_play (like play including constraints);
    for offer in
      select * from unnest(array['batting', 'running']) kind, generate_series(0, 4) runs,
        generate_series(0, 3) outs_before, unnest(arrangements) runners_before,
        generate_series(0, 3) outs_after, unnest(arrangements) runners_after
    loop
      begin
        insert into lone_play values (1, 1, 'top', 1, offer.kind, 1, 2, 'left', offer.outs_before,
          offer.runners_before, offer.outs_after, offer.runners_after, offer.runs);
      exception when check_violation then
      end;
    end loop;
  end $$
  """

test "of all the plays that can be written, just those that runners can make can be saved" {
  var possible = Set<Text>()
  for kind in Kind.all {
    for outs in 0..3 {
      for runners in Runners.all {
        for ending in model.endings(kind, Situation { outs, runners }) {
          possible.add(
            "{kind} {outs} {runners} {ending.after.outs} {ending.after.runners} {ending.runs}"
          )
        }
      }
    }
  }

  saved = test_db.connect(connection => with db.Pool = db.new_pool(), Db = connection {
    _ = db.execute(db.unchecked(offer_every_play))
    db.all<Text>("""
      select concat_ws(' ', kind, outs_before, runners_before, outs_after, runners_after, runs)
      from lone_play
      """)
  })

  expect Set.of(saved) == possible
}
