// The tables.
import server/db
import server/db_rules
import server/idempotency_sql

pub type Migrations {}

// At startup the server runs any of these that it hasn't run before. To change a table, add a step
// at the end, and never edit one that has run.
pub Migrations is db.Schema {
  steps = [
    // Another app has another id, so neither starts on the other's database. Only change it if you
    // copy this project to begin a new app.
    db.app_id("5e9167cadaa4f3f3"),
    idempotency_sql.create_table,
    db.step(
      "create_account",
      """
        create table account (
          id bigserial primary key,
          name text not null,
          role text not null,
          token_hash bytea unique);
        insert into account (name, role) values ('admin', 'staff')
        """,
    ),
    db.step(
      "create_team",
      "create table team (id bigserial primary key, name text not null unique)",
    ),
    db.step(
      "create_ballpark",
      "create table ballpark (id bigserial primary key, name text not null unique)",
    ),
    // Two players can have the same name.
    db.step("create_player", "create table player (id bigserial primary key, name text not null)"),
    db.step(
      "create_game",
      """
        create table game (
          id bigserial primary key,
          date date not null,
          season integer not null generated always as (extract(year from date)) stored,
          number integer not null,
          ballpark_id bigint not null references ballpark,
          home_team_id bigint not null references team,
          away_team_id bigint not null references team,
          constraint two_teams check (home_team_id <> away_team_id));
        create unique index game_entered_once on game (
          date, number, least(home_team_id, away_team_id), greatest(home_team_id, away_team_id));
        create index game_by_season on game (season)
        """,
    ),
    // runs_to_end is the runs that scored from the start of a play to the third out. It's null
    // unless the half-inning has one.
    db.step(
      "create_play",
      """
        create table play (
          game_id bigint not null references game,
          inning smallint not null,
          half text not null,
          number smallint not null,
          kind text not null,
          batter_id bigint not null references player,
          pitcher_id bigint not null references player,
          pitcher_hand text not null,
          outs_before smallint not null check (outs_before between 0 and 2),
          runners_before text not null,
          outs_after smallint not null check (outs_after between outs_before and 3),
          runners_after text not null,
          runs smallint not null check (runs between 0 and 4),
          description text,
          runs_to_end smallint check (runs_to_end >= runs),
          primary key (game_id, inning, half, number));
        create index play_by_batter on play (batter_id)
        """,
    ),
    // The table learns from each row that has a runs_to_end, so only the rows of a half-inning with
    // a third out may have one.
    db_rules.always(
      "play_has_its_runs_to_end",
      "play",
      """
        runs_to_end is not distinct from (
          select case when max(rest.outs_after) = 3 then sum(rest.runs) end from play rest
          where rest.game_id = play.game_id and rest.inning = play.inning and rest.half = play.half
            and rest.number >= play.number)
        """,
    ),
    db_rules.always(
      "play_follows_the_last",
      "play",
      """
        (number = 1 and outs_before = 0) or exists (
          select 1 from play previous
          where previous.game_id = play.game_id and previous.inning = play.inning
            and previous.half = play.half and previous.number = play.number - 1
            and previous.outs_after = play.outs_before
            and previous.runners_after = play.runners_before)
        """,
    ),
    // Runners go forward if only the batter adds to those on first, or to those short of third.
    db.step(
      "check_plays",
      """
        alter table play
          add constraint runners_add_up check (
            (kind = 'batting')::integer - runs - (outs_after - outs_before)
              + case when runners_before = 'empty' then 0 when runners_before = 'loaded' then 3
                  when runners_before in ('first', 'second', 'third') then 1 else 2 end
              - case when runners_after = 'empty' then 0 when runners_after = 'loaded' then 3
                  when runners_after in ('first', 'second', 'third') then 1 else 2 end
            between 0 and case when outs_after = 3 then 3 else 0 end) not valid,
          add constraint runners_go_forward check (
            (kind = 'batting' or runners_after in ('empty', 'second', 'third', 'second_third')
              or runners_before not in ('empty', 'second', 'third', 'second_third'))
            and (kind = 'batting')::integer
              + case when runners_before in ('empty', 'third') then 0
                  when runners_before in ('first_second', 'loaded') then 2 else 1 end
              >= case when runners_after in ('empty', 'third') then 0
                  when runners_after in ('first_second', 'loaded') then 2 else 1 end) not valid,
          add constraint something_happened check (
            kind = 'batting' or outs_after <> outs_before or runners_after <> runners_before
          ) not valid,
          add constraint two_players check (batter_id <> pitcher_id) not valid
        """,
    ),
    // The first release accepted runners who went backward, so runners_go_forward only holds for
    // the rows written since. Validating it could keep the server from starting.
    db.step(
      "validate_plays",
      """
        alter table play validate constraint runners_add_up, validate constraint something_happened,
          validate constraint two_players
        """,
    ),
    // An account has one token, so that there's one thing to end. The admin's is ADMIN_TOKEN.
    db.step(
      "admin_has_one_token",
      """
        update account set token_hash = null where id = 1;
        alter table account add constraint admin_has_one_token check (id <> 1 or token_hash is null)
        """,
    ),
    // An older build would count every game as regular, so it must not start.
    db.step(
      "add_game_stage",
      """
        alter table game add column stage text not null default 'regular'
          constraint known_stage check (stage in ('regular', 'postseason', 'exhibition'))
        """,
    ).block_rollback(),
    // A season with no row is valued by its own table.
    db.step(
      "create_table_choice",
      "create table table_choice (season integer primary key, valued_by integer not null)",
    ),
    // Until Postgres has sampled the new column, it supposes that few games are regular, and picks
    // a plan that takes three times as long to learn a table.
    db.step("analyze_game_stage", "analyze game").ignorable(),
  ]
}
