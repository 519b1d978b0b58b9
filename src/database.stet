// The tables, and the rules that the database itself keeps.
import server/db
import server/db_rules
import server/idempotency_sql

pub type Migrations {}

// At startup the server runs any of these that it hasn't run before. To change a table, add a step
// at the end, and never edit one that has run.
pub Migrations is db.Schema {
  steps = [
    // Another app has another id, so neither starts on the other's database.
    db.app_id("9f50a2352a47e28d"),
    idempotency_sql.create_table,
    db.step(
      "create_account",
      """
        create table account (
          id bigserial primary key,
          name text not null,
          role text not null,
          token_hash bytea unique);
        insert into account (name, role) values ('admin', 'director')
        """,
    ),
    db.step("create_partner", "create table partner (id text primary key, name text not null)"),
    db.step(
      "create_semester",
      """
        create table semester (
          id text primary key,
          first_night date not null,
          last_night date not null,
          moonless_weight numeric(4, 2) not null check (moonless_weight > 1),
          constraint semesters_apart
            exclude using gist (daterange(first_night, last_night, '[]') with &&));
        create table semester_share (
          semester text references semester on delete cascade,
          partner text collate "C" constraint known_partner references partner,
          percent numeric(5, 2) not null check (percent > 0),
          primary key (semester, partner))
        """,
    ),
    db_rules.always(
      "semester_is_shared_out",
      "semester",
      "100 = (select coalesce(sum(percent), 0) from semester_share s where s.semester = semester.id)",
    ),
    db.step(
      "create_program",
      """
        create table program (
          id text primary key,
          semester text not null constraint semester_of_program references semester,
          title text not null,
          allocation numeric(10, 2) not null check (allocation >= 0),
          unique (semester, id));
        create table program_share (
          program text,
          semester text not null,
          partner text collate "C",
          percent numeric(5, 2) not null check (percent > 0),
          primary key (program, partner),
          foreign key (semester, program) references program (semester, id) on delete cascade,
          constraint partner_has_share
            foreign key (semester, partner) references semester_share on delete cascade);
        create index on program_share (semester, partner);
        create table team_member (
          program text references program on delete cascade,
          account bigint constraint known_account references account,
          primary key (program, account));
        create index on team_member (account)
        """,
    ),
    db_rules.always(
      "program_is_shared_out",
      "program",
      "100 = (select coalesce(sum(percent), 0) from program_share s where s.program = program.id)",
    ),
    db.step(
      "create_night",
      """
        create table night (
          date date primary key,
          semester text not null references semester on delete cascade,
          dusk timestamptz not null,
          dawn timestamptz not null check (dawn > dusk),
          moonlight jsonb not null,
          constraint nights_apart
            exclude using gist (tstzrange(dusk, dawn) with &&) deferrable initially deferred);
        create index on night (semester, date)
        """,
    ),
    db.step(
      "create_entry",
      """
        create table entry (
          id bigserial primary key,
          kind text not null,
          starts_at timestamptz not null,
          ends_at timestamptz not null check (ends_at > starts_at),
          note text not null,
          logged_by bigint not null references account,
          constraint work_apart exclude using gist (tstzrange(starts_at, ends_at) with &&)
            where (kind in ('observation', 'setup', 'calibration')));
        create unique index interruptions_in_order on entry (starts_at) where kind = 'interruption';
        create index on entry (starts_at, id);
        create index on entry (ends_at, starts_at);
        create table entry_program (
          entry bigint references entry on delete cascade,
          program text collate "C" constraint known_program references program,
          primary key (entry, program));
        create index on entry_program (program)
        """,
    ),
    db_rules.always(
      "losses_have_no_program",
      "entry",
      "kind not in ('weather', 'fault') or not exists (select 1 from entry_program p where p.entry = entry.id)",
    ),
    db.step(
      "create_books",
      """
        create index on night (dusk);
        create table night_total (
          night date references night on delete cascade,
          category text,
          minutes int not null check (minutes >= 0),
          weighted numeric(10, 2) not null,
          primary key (night, category));
        create table charge (
          night date references night,
          semester text not null,
          entry bigint,
          program text collate "C",
          minutes int not null,
          amount numeric(10, 2) not null check (amount >= 0),
          primary key (night, entry, program),
          foreign key (entry, program) references entry_program on delete cascade,
          constraint program_in_semester
            foreign key (semester, program) references program (semester, id));
        create index on charge (entry, program);
        create index on charge (program, night, entry)
        """,
    ),
    db_rules.always(
      "night_is_accounted_for",
      "night",
      """
        extract(epoch from dawn - dusk)
          = 60 * (select coalesce(sum(minutes), 0) from night_total t where t.night = night.date)
        """,
    ),
    db_rules.always(
      "charges_add_up",
      "night",
      """
        (select coalesce(sum(amount), 0) from charge c where c.night = night.date)
          = (select coalesce(sum(weighted), 0) from night_total t where t.night = night.date
            and t.category in ('observation', 'interruption', 'setup', 'calibration'))
        """,
    ),
    db.step(
      "limit_night_length",
      "alter table night add constraint night_is_short check (dawn - dusk <= interval '24 hours')",
    ),
    // A write to anything that a night's books are worked out from deletes that night's totals. So
    // night_is_accounted_for refuses the commit, unless the night was settled after that write.
    db.step(
      "void_stale_totals",
      """
        create function void_totals_in(starts_at timestamptz, ends_at timestamptz) returns void
        language plpgsql as $$ begin
          delete from night_total where night = any(array(
            select date from night
            where dusk < ends_at and dawn > starts_at and dusk > starts_at - interval '24 hours'));
        end $$;

        create function void_totals_of_entry() returns trigger language plpgsql as $$ begin
          if tg_op <> 'INSERT' then perform void_totals_in(old.starts_at, old.ends_at); end if;
          if tg_op <> 'DELETE' then perform void_totals_in(new.starts_at, new.ends_at); end if;
          return null;
        end $$;
        create trigger void_totals after insert or delete or update of kind, starts_at, ends_at
          on entry for each row execute function void_totals_of_entry();

        create function void_totals_of_payer() returns trigger language plpgsql as $$ begin
          perform void_totals_in(starts_at, ends_at) from entry where id in (old.entry, new.entry);
          return null;
        end $$;
        create trigger void_totals after insert or delete or update
          on entry_program for each row execute function void_totals_of_payer();

        create function void_totals_of_night() returns trigger language plpgsql as $$ begin
          delete from night_total where night = new.date;
          return null;
        end $$;
        create trigger void_totals after update
          on night for each row execute function void_totals_of_night();

        create function void_totals_of_semester() returns trigger language plpgsql as $$ begin
          delete from night_total where night in (select date from night where semester = new.id);
          return null;
        end $$;
        create trigger void_totals after update of moonless_weight
          on semester for each row execute function void_totals_of_semester()
        """,
    ),
    // These two aren't an `always` on the log, which would read all of it for each change to a
    // night, and would stop at an entry that an earlier version had left in no night.
    // A message marks a rule that an honest request can break. refusals.stet has the full one.
    db_rules.on_update(
      "moved_night_keeps_entries",
      "night",
      """
        (new.dusk <= old.dusk and new.dawn >= old.dawn) or not exists (
          select 1 from entry e
          where e.starts_at < old.dawn and e.ends_at > old.dusk
            and (e.starts_at >= new.dawn or e.ends_at <= new.dusk)
            and not exists (
              select 1 from night n where n.dusk < e.ends_at and n.dawn > e.starts_at
                and n.dusk > e.starts_at - interval '24 hours'))
        """,
      message: "A log entry needs the night.",
    ),
    db_rules.on_delete(
      "deleted_night_keeps_entries",
      "night",
      """
        not exists (
          select 1 from entry e
          where e.starts_at < old.dawn and e.ends_at > old.dusk
            and not exists (
              select 1 from night n where n.dusk < e.ends_at and n.dawn > e.starts_at
                and n.dusk > e.starts_at - interval '24 hours'))
        """,
      message: "A log entry needs the night.",
    ),
    // An older build doesn't know that a semester can be closed, and would change its books.
    db.step(
      "create_closing",
      """
        alter table semester add column closed boolean not null default false;
        create table closing (
          id bigserial primary key,
          semester text not null constraint semester_of_closing references semester,
          action text not null check (action in ('close', 'reopen')),
          account bigint not null references account,
          at timestamptz not null,
          reason text check (reason <> ''),
          balances jsonb,
          check ((balances is not null) = (action = 'close')),
          check ((reason is not null) = (action = 'reopen')));
        create index on closing (semester, id)
        """,
    ).block_rollback(),
    db_rules.on_update("closing_never_changes", "closing", "false"),
    db_rules.on_delete("closing_never_disappears", "closing", "false"),
    db_rules.always(
      "closed_as_recorded",
      "semester",
      """
        (select count(*) from closing c where c.semester = semester.id and c.action = 'close')
          - (select count(*) from closing c where c.semester = semester.id and c.action = 'reopen')
          = case when closed then 1 else 0 end
        """,
    ),
    db_rules.always(
      "closed_in_order",
      "semester",
      """
        not closed or not exists (
          select 1 from semester s where s.first_night < semester.first_night and not s.closed)
        """,
      message: "A later semester is closed.",
    ),
    // A closed night can't be settled. So where weather or a fault is corrected, a night in which
    // it has the same minutes now keeps its totals.
    db.step(
      "keep_unchanged_totals",
      """
        create or replace function void_totals_of_entry() returns trigger language plpgsql as $$ begin
          if tg_op = 'UPDATE' and new.kind = old.kind and new.kind in ('weather', 'fault') then
            delete from night_total where night = any(array(
              select date from night
              where dusk < greatest(old.ends_at, new.ends_at)
                and dusk > least(old.starts_at, new.starts_at) - interval '24 hours'
                and tstzrange(dusk, dawn) * tstzrange(old.starts_at, old.ends_at)
                  <> tstzrange(dusk, dawn) * tstzrange(new.starts_at, new.ends_at)));
            return null;
          end if;

          if tg_op <> 'INSERT' then perform void_totals_in(old.starts_at, old.ends_at); end if;
          if tg_op <> 'DELETE' then perform void_totals_in(new.starts_at, new.ends_at); end if;
          return null;
        end $$
        """,
    ),
    // Each write to the log locks its account's keys, and Postgres counts any unique column as a
    // key unless its index is partial. So with a partial one, a new token needn't wait for those
    // writes.
    db.step(
      "token_is_not_a_key",
      """
        alter table account drop constraint account_token_hash_key;
        create unique index account_token_hash_key on account (token_hash)
          where token_hash is not null
        """,
    ),
    // A lock on spans of time, for locks.stet. An insert waits for each open transaction that has
    // inserted some of the same minutes in one of the same lanes. Every row is deleted at once, so
    // the insert then succeeds. An older build takes no locks, so it mustn't run beside this one.
    db.step(
      "create_time_lock",
      """
        create unlogged table time_lock (
          lanes int4range not null,
          minutes tstzmultirange,
          exclude using gist (lanes with &&, minutes with &&));
        create function forget_time_lock() returns trigger language plpgsql as $$ begin
          delete from time_lock where ctid = new.ctid;
          return null;
        end $$;
        create trigger forget after insert
          on time_lock for each row execute function forget_time_lock()
        """,
    ).block_rollback(),
    // Returns false if there's no such account, or the issuer's own token has been replaced. Their
    // hash is null for ADMIN_TOKEN.
    db.step(
      "create_issue_token",
      """
        create function issue_token(issuer_hash bytea, for_account bigint, new_hash bytea)
        returns boolean language plpgsql as $$ begin
          perform from account where token_hash = issuer_hash or id = for_account
            order by id for no key update;
          update account set token_hash = new_hash where id = for_account
            and (issuer_hash is null or exists (select from account where token_hash = issuer_hash));
          return found;
        end $$
        """,
    ),
  ]
}
