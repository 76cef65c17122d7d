// The tables, and how accounts work.
import server/api_keys_sql
import server/db
import server/db_group
import server/db_rules
import server/idempotency_sql
import server/members_sql
import server/owned
import server/session_sql

pub const accounts: members_sql.Accounts = members_sql.Accounts {}

pub type Migrations {}

// At startup the server runs any of these that it hasn't run before. To change a table, add a step
// at the end, and never edit one that has run.
pub Migrations is db.Schema {
  steps = [
    // Another app has another id, so neither starts on the other's database.
    db.app_id("e857b8e09b134216"),
    idempotency_sql.create_table,
    members_sql.create_table,
    session_sql.create_table,
    owned.create_memberships_table,
    db.step("create_shop", "create table shop (id text primary key, name text not null)"),
    db_group.create_table,
    db.step(
      "create_machine",
      """
        create table machine (
          id bigserial primary key,
          shop_id text not null references shop,
          name text not null,
          revision bigint not null,
          limits jsonb not null,
          unique (shop_id, id));
        create table tool (
          shop_id text not null,
          machine_id bigint not null,
          number bigint not null,
          min_rpm bigint not null,
          max_rpm bigint not null,
          min_feed bigint not null,
          max_feed bigint not null,
          primary key (shop_id, machine_id, number),
          foreign key (shop_id, machine_id) references machine (shop_id, id))
        """,
    ),
    db.step(
      "create_program",
      """
        create table program (
          id bigserial primary key,
          shop_id text not null references shop,
          name text not null,
          revision bigint not null default 1,
          source text not null,
          unique (shop_id, name))
        """,
    ),
    db_rules.on_update("program_revision_rises", "program", "new.revision > old.revision"),
    api_keys_sql.create_table,
    db_rules.always(
      "machine_quota",
      "shop",
      "(select count(*) from machine where shop_id = shop.id) <= 1000",
      message: "A shop can have 1,000 machines.",
    ),
    db_rules.always(
      "program_quota",
      "shop",
      """
        (select count(*) from program where shop_id = shop.id) <= 20000
          and (select coalesce(sum(octet_length(source)), 0) from program where shop_id = shop.id)
            <= 1073741824
        """,
      message: "A shop can have 20,000 programs, of 1 GiB in all.",
    ),
    db_rules.on_update("machine_revision_rises", "machine", "new.revision > old.revision"),
    // A tool can only be written by a transaction that also writes its machine, and so raises the
    // revision. These are plain triggers, since db_rules can't ask which transaction is running.
    db.step(
      "tools_revise_machine",
      """
        alter table machine add column revised_in xid8;

        create function set_revised_in() returns trigger language plpgsql as $$ begin
          new.revised_in := pg_current_xact_id();
          return new;
        end $$;
        create trigger set_revised_in before insert or update on machine
          for each row execute function set_revised_in();

        create function tools_revise_machine() returns trigger language plpgsql as $$ begin
          if exists (select from machine where id in (old.machine_id, new.machine_id)
              and revised_in is distinct from pg_current_xact_id()) then
            raise 'a change to a tool has to raise the revision of its machine';
          end if;
          return null;
        end $$;
        create constraint trigger tools_revise_machine after insert or update or delete on tool
          deferrable initially deferred for each row execute function tools_revise_machine()
        """,
    ),
    db.step(
      "add_program_digest",
      "alter table program add column digest text not null generated always as (md5(source)) stored",
    ),
    // This takes the place of `digest`, which is kept for going back to an earlier release. A
    // generated column can't call convert_to, so `decode` gets the bytes, once each backslash
    // (chr 92) is escaped.
    db.step(
      "add_program_sha256",
      """
        alter table program add column sha256 text not null generated always as (
          encode(sha256(decode(replace(source, chr(92), repeat(chr(92), 2)), 'escape')), 'hex')
        ) stored
        """,
    ),
  ]
}
