// The tables.
import server/db
import server/idempotency_sql

pub type Migrations {}

// At startup the server runs any of these that it hasn't run before. To change a table, add a step
// at the end, and never edit one that has run.
pub Migrations is db.Schema {
  steps = [
    // Another app has another id, so neither starts on the other's database. Only change it if you
    // copy this project to begin a new app.
    db.app_id("5e9167cadaa4f3f3"),
    idempotency_sql.create_table,
    db.step(
      "create_account",
      """
        create table account (
          id bigserial primary key,
          name text not null,
          role text not null,
          token_hash bytea unique);
        insert into account (name, role) values ('admin', 'staff')
        """,
    ),
    db.step(
      "create_team",
      "create table team (id bigserial primary key, name text not null unique)",
    ),
    db.step(
      "create_ballpark",
      "create table ballpark (id bigserial primary key, name text not null unique)",
    ),
    // Two players can have the same name.
    db.step("create_player", "create table player (id bigserial primary key, name text not null)"),
    db.step(
      "create_game",
      """
        create table game (
          id bigserial primary key,
          date date not null,
          season integer not null generated always as (extract(year from date)) stored,
          number integer not null,
          ballpark_id bigint not null references ballpark,
          home_team_id bigint not null references team,
          away_team_id bigint not null references team,
          constraint two_teams check (home_team_id <> away_team_id));
        create unique index game_entered_once on game (
          date, number, least(home_team_id, away_team_id), greatest(home_team_id, away_team_id));
        create index game_by_season on game (season)
        """,
    ),
    // runs_to_end is the runs that scored from the start of a play to the third out. It's null
    // unless the half-inning has one.
    db.step(
      "create_play",
      """
        create table play (
          game_id bigint not null references game,
          inning smallint not null,
          half text not null,
          number smallint not null,
          kind text not null,
          batter_id bigint not null references player,
          pitcher_id bigint not null references player,
          pitcher_hand text not null,
          outs_before smallint not null check (outs_before between 0 and 2),
          runners_before text not null,
          outs_after smallint not null check (outs_after between outs_before and 3),
          runners_after text not null,
          runs smallint not null check (runs between 0 and 4),
          description text,
          runs_to_end smallint check (runs_to_end >= runs),
          primary key (game_id, inning, half, number));
        create index play_by_batter on play (batter_id)
        """,
    ),
  ]
}
