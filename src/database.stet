// The tables, and the rules that the database itself keeps.
import server/db
import server/db_rules
import server/idempotency_sql

pub type Migrations {}

// At startup the server runs any of these that it hasn't run before. To change a table, add a step
// at the end, and never edit one that has run.
pub Migrations is db.Schema {
  steps = [
    // Another app has another id, so neither starts on the other's database.
    db.app_id("9f50a2352a47e28d"),
    idempotency_sql.create_table,
    db.step(
      "create_account",
      """
        create table account (
          id bigserial primary key,
          name text not null,
          role text not null,
          token_hash bytea unique);
        insert into account (name, role) values ('admin', 'director')
        """,
    ),
    db.step("create_partner", "create table partner (id text primary key, name text not null)"),
    db.step(
      "create_semester",
      """
        create table semester (
          id text primary key,
          first_night date not null,
          last_night date not null,
          moonless_weight numeric(4, 2) not null check (moonless_weight > 1),
          constraint semesters_apart
            exclude using gist (daterange(first_night, last_night, '[]') with &&));
        create table semester_share (
          semester text references semester on delete cascade,
          partner text collate "C" constraint known_partner references partner,
          percent numeric(5, 2) not null check (percent > 0),
          primary key (semester, partner))
        """,
    ),
    db_rules.always(
      "semester_is_shared_out",
      "semester",
      "100 = (select coalesce(sum(percent), 0) from semester_share s where s.semester = semester.id)",
    ),
  ]
}
