// The tables, and the rules that the database keeps whichever route writes to them.
import server/db
import server/db_rules
import server/idempotency_sql

pub type Migrations {}

// At startup the server runs any of these that it hasn't run before. To change a table, add a step
// at the end, and never edit one that has run.
pub Migrations is db.Schema {
  steps = [
    // Another app has another id, so neither starts on the other's database. Only change it if you
    // copy this project to begin a new app.
    db.app_id("8989b9dfa067d2c6"),
    idempotency_sql.create_table,
    db.step(
      "create_account",
      """
        create table account (
          id bigserial primary key,
          name text not null,
          role text not null,
          token_hash bytea unique);
        insert into account (name, role) values ('admin', 'owner')
        """,
    ),
    db.step(
      "create_cut",
      """
        create table cut (
          id bigserial primary key,
          name text not null unique,
          kind text not null,
          keeps_days bigint check (keeps_days >= 0))
        """,
    ),
    db.step(
      "create_lot",
      """
        create table lot (
          id bigserial primary key,
          cut_id bigint not null references cut,
          grams bigint not null check (grams > 0),
          pieces bigint not null,
          left_grams bigint not null,
          left_pieces bigint not null,
          use_by date not null,
          constraint lot_is_not_overdrawn check (left_pieces between 0 and left_grams));
        create index lot_in_cooler on lot (use_by, id) where left_grams > 0;

        create table withdrawal (
          id bigserial primary key,
          lot_id bigint not null references lot,
          grams bigint not null check (grams > 0),
          pieces bigint not null check (pieces >= 0),
          shrink_grams bigint not null check (shrink_grams >= 0),
          purpose text not null,
          made_at timestamptz not null default now());
        create index withdrawal_by_lot on withdrawal (lot_id)
        """,
    ),
    db_rules.always(
      "lot_adds_up",
      "lot",
      """
        grams - left_grams
          = (select coalesce(sum(grams + shrink_grams), 0) from withdrawal where lot_id = lot.id)
        and pieces - left_pieces
          = (select coalesce(sum(pieces), 0) from withdrawal where lot_id = lot.id)
        """,
    ),
    db_rules.on_update("use_by_is_never_extended", "lot", "new.use_by <= old.use_by"),
    db.step(
      "create_pattern",
      """
        create table pattern (
          id bigserial primary key,
          name text not null,
          cut_id bigint not null references cut,
          grams bigint not null check (grams > 0),
          pieces bigint not null check (pieces between 0 and grams),
          is_retired boolean not null default false);
        create unique index pattern_name on pattern (name) where not is_retired;

        create table pattern_output (
          id bigserial primary key,
          pattern_id bigint not null references pattern,
          cut_id bigint not null references cut,
          grams bigint not null check (grams > 0),
          pieces bigint not null check (pieces between 0 and grams));
        create index output_by_pattern on pattern_output (pattern_id)
        """,
    ),
    db.step(
      "create_job",
      """
        create table job (
          id bigserial primary key,
          pattern_id bigint references pattern,
          status text not null,
          started_on date not null,
          grams bigint not null,
          pieces bigint not null,
          loss_grams bigint check (loss_grams >= 0),
          check ((status = 'finished') = (loss_grams is not null)));
        create index job_by_status on job (status, id);

        alter table lot add job_id bigint references job;
        create index lot_by_job on lot (job_id);
        alter table withdrawal add job_id bigint references job;
        create index withdrawal_by_job on withdrawal (job_id)
        """,
    ),
    db_rules.always(
      "job_adds_up",
      "job",
      """
        (select coalesce(sum(grams), 0) from withdrawal where job_id = job.id)
          = case when status = 'canceled' then 0 else grams end
        and (select coalesce(sum(grams), 0) from lot where job_id = job.id)
          = case when status = 'finished' then grams - loss_grams else 0 end
        """,
    ),
    db_rules.always(
      "nothing_outlasts_its_source",
      "job",
      """
        not exists (
          select 1 from lot made, withdrawal, lot source
          where made.job_id = job.id and withdrawal.job_id = job.id
            and source.id = withdrawal.lot_id and made.use_by > source.use_by)
        """,
    ),
    db.step(
      "index_finished_jobs",
      "create index finished_by_pattern on job (pattern_id, id) where status = 'finished'",
    ),
    db.step(
      "create_order",
      """
        create table customer_order (
          id bigserial primary key,
          customer text not null,
          cut_id bigint not null references cut,
          quantity bigint not null check (quantity > 0),
          unit text not null,
          due date not null,
          status text not null,
          filled_grams bigint,
          filled_pieces bigint);
        create index order_by_status on customer_order (status, due, id);

        alter table withdrawal add order_id bigint references customer_order
        """,
    ),

    // The database doesn't know the shop's time zone, so a withdrawal gives the shop's date. If it
    // doesn't, as with an older build, it's held to yesterday in UTC, which no zone is behind.
    db.step("date_withdrawals", "alter table withdrawal add taken_on date").ignorable(),
    db_rules.on_insert(
      "expired_meat_is_only_written_off",
      "withdrawal",
      """
        new.purpose = 'write_off'
          or greatest(new.taken_on, (new.made_at at time zone 'UTC')::date - 1)
            <= (select use_by from lot where lot.id = new.lot_id)
        """,
    ).ignorable(),
    db_rules.on_update(
      "withdrawal_keeps_its_lot_and_purpose",
      "withdrawal",
      "new.lot_id = old.lot_id and new.purpose = old.purpose",
    ).ignorable(),

    // The first owner's only token is ADMIN_TOKEN.
    db.step(
      "admin_has_no_stored_token",
      """
        update account set token_hash = null where id = 1;
        alter table account add constraint admin_has_no_stored_token
          check (id <> 1 or token_hash is null)
        """,
    ).ignorable(),

    // It's only about new rows, since drying that older builds recorded stands.
    db_rules.on_insert(
      "drying_is_at_most_a_fifth",
      "withdrawal",
      """
        new.shrink_grams = 0
          or 5 * (select sum(shrink_grams) from withdrawal where lot_id = new.lot_id)
            <= (select grams from lot where lot.id = new.lot_id)
        """,
    ).ignorable(),

    // An owner may correct a date either way, so long as nothing then outlasts its source.
    db_rules.drop("use_by_is_never_extended").ignorable(),
    db_rules.on_update(
      "a_new_date_changes_no_amount",
      "lot",
      """
        new.use_by = old.use_by
          or (new.grams, new.pieces, new.left_grams, new.left_pieces)
            = (old.grams, old.pieces, old.left_grams, old.left_pieces)
        """,
    ).ignorable(),

    // This says the same as the rule that it replaces, without comparing each output with each
    // source. It's checked again for every lot that a correction brings forward.
    db_rules.always(
      "no_output_outlasts_a_source",
      "job",
      """
        coalesce(
          (select max(made.use_by) from lot made where made.job_id = job.id)
            <= (select min(source.use_by) from withdrawal, lot source
              where withdrawal.job_id = job.id and source.id = withdrawal.lot_id),
          true)
        """,
    ).ignorable(),
    db_rules.drop("nothing_outlasts_its_source").ignorable(),
  ]
}
