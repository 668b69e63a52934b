// The tables. `stet test` checks every statement in the program against them.
import server/db
import server/idempotency_sql

pub type Migrations {}

// At startup the server runs any of these that it hasn't run before. To change a table, add a step
// at the end, and never edit one that has run.
pub Migrations is db.Schema {
  steps = [
    db.app_id("97a7d90f9a56fa09"),
    idempotency_sql.create_table,
    db.step(
      "create_account",
      """
        create table account (
          id bigserial primary key,
          name text not null,
          role text not null,
          token_hash bytea unique);
        insert into account (name, role) values ('admin', 'admin')
        """,
    ),
    db.step(
      "create_pit",
      """
        create table pit (
          id bigserial primary key,
          name text not null unique,
          x_count integer not null check (x_count > 0),
          y_count integer not null check (y_count > 0),
          z_count integer not null check (z_count > 0),
          x_metres numeric(5, 2) not null check (x_metres > 0),
          y_metres numeric(5, 2) not null check (y_metres > 0),
          z_metres numeric(5, 2) not null check (z_metres > 0))
        """,
    ),
    db.step(
      "create_slope",
      """
        create table slope (
          id bigserial primary key,
          pit_id bigint not null references pit,
          name text not null,
          degrees numeric(3, 1) not null check (degrees between 10 and 90),
          unique (pit_id, name),
          unique (pit_id, id))
        """,
    ),
    db.step(
      "create_block",
      """
        create table block (
          pit_id bigint not null,
          x integer not null,
          y integer not null,
          z integer not null,
          tonnes numeric(11, 3) not null check (tonnes > 0),
          value numeric(12, 2) not null,
          slope_id bigint not null,
          primary key (pit_id, z, y, x),
          foreign key (pit_id, slope_id) references slope (pit_id, id))
        """,
    ),
    db.step(
      "create_road_block",
      """
        create table road_block (
          pit_id bigint not null,
          road text not null,
          x integer not null,
          y integer not null,
          z integer not null,
          primary key (pit_id, road, z, y, x),
          constraint road_is_on_block foreign key (pit_id, z, y, x) references block);
        create index road_block_by_spot on road_block (pit_id, z, y, x)
        """,
    ),
    db.step(
      "create_dig",
      """
        create table dig (
          id bigserial primary key,
          pit_id bigint not null references pit,
          block_count integer not null,
          despite_slope boolean not null,
          recorded_by bigint not null references account,
          recorded_at timestamptz not null default now(),
          unique (pit_id, id));
        alter table block
          add dig_id bigint,
          add foreign key (pit_id, dig_id) references dig (pit_id, id);
        create index block_by_dig on block (pit_id, dig_id) where dig_id is not null
        """,
    ),
    // With `is_remaining` in the key, no statement can dig a road's block, or lay a road on a dug
    // one.
    db.step(
      "keep_roads_on_remaining_blocks",
      """
        alter table block
          add is_remaining boolean generated always as (dig_id is null) stored,
          add unique (pit_id, z, y, x, is_remaining);
        alter table road_block
          add is_remaining boolean not null default true check (is_remaining),
          drop constraint road_is_on_block,
          add constraint road_is_on_block foreign key (pit_id, z, y, x, is_remaining)
            references block (pit_id, z, y, x, is_remaining)
        """,
    ),
    // Changing ADMIN_TOKEN has to end all use of that account's last token.
    db.step(
      "keep_first_admin_to_its_setting",
      """
        update account set token_hash = null where id = 1;
        alter table account
          add constraint first_admin_has_no_stored_token check (id <> 1 or token_hash is null)
        """,
    ),
  ]
}
