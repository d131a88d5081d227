// The tables, and the rules that the database itself keeps.
import server/db
import server/db_rules
import server/idempotency_sql

pub type Migrations {}

// At startup the server runs any of these that it hasn't run before. To change a table, add a step
// at the end, and never edit one that has run.
pub Migrations is db.Schema {
  steps = [
    db.app_id("5e361fec24f617a4"),
    idempotency_sql.create_table,
    db.step(
      "create_account",
      """
        create table account (
          id bigserial primary key,
          name text not null,
          role text not null,
          token_hash bytea unique);
        insert into account (name, role) values ('admin', 'lead')
        """,
    ),
    db.step("create_bin", "create table bin (name text primary key)"),
    db.step(
      "create_design",
      """
        create table kind (name text primary key, unplug_limit bigint check (unplug_limit >= 0));
        create table design (name text primary key);
        create table slot (
          design text not null references design,
          name text not null,
          position bigint not null,
          kind text not null references kind,
          revisions text[] not null,
          behind text[] not null,
          primary key (design, name),
          unique (design, position))
        """,
    ),
    db.step(
      "create_unit_and_part",
      """
        create table unit (name text primary key, design text not null references design);
        create table part (
          serial text primary key,
          kind text not null references kind,
          revision text not null,
          is_faulty boolean not null,
          unplugs bigint not null check (unplugs >= 0),
          unit text references unit,
          slot text,
          bin text references bin,
          is_scrapped boolean not null,
          constraint in_one_place check (
            num_nonnulls(unit, bin) + is_scrapped::int = 1 and (unit is null) = (slot is null)),
          constraint one_part_in_a_slot unique (unit, slot));
        create unique index serial_in_any_case on part (lower(serial));
        create index part_by_bin on part (bin, serial)
        """,
    ),
    db_rules.always(
      "part_fits_its_slot",
      "part",
      """
        part.unit is null or exists (
          select 1 from unit join slot on slot.design = unit.design
          where unit.name = part.unit and slot.name = part.slot and slot.kind = part.kind)
        """,
    ),
    db_rules.on_delete("part_never_vanishes", "part", "false"),
    db.step(
      "create_history",
      """
        create table history (
          serial text not null references part,
          number bigint not null,
          event text not null,
          revision text not null,
          is_faulty boolean not null,
          unplugs bigint not null,
          unit text references unit,
          slot text,
          bin text references bin,
          is_scrapped boolean not null,
          note text not null,
          account_id bigint not null references account,
          recorded_by text not null,
          recorded_at timestamptz not null default now(),
          primary key (serial, number))
        """,
    ),
    db_rules.always(
      "part_is_on_record",
      "part",
      """
        exists (
          select 1 from history entry
          where entry.serial = part.serial
            and entry.number = (select max(other.number) from history other where other.serial = part.serial)
            and (entry.revision, entry.is_faulty, entry.unplugs, entry.unit, entry.slot, entry.bin)
              is not distinct from (part.revision, part.is_faulty, part.unplugs, part.unit, part.slot, part.bin))
        """,
    ),
    db_rules.on_update("history_is_never_changed", "history", "false"),
    db_rules.on_delete("history_is_never_deleted", "history", "false"),
    db_rules.on_update("scrap_is_final", "part", "not old.is_scrapped"),
    db.step(
      "create_reservation",
      """
        create table reservation (
          id bigserial primary key,
          unit text not null references unit,
          first_day date not null,
          last_day date not null,
          note text not null,
          account_id bigint not null references account,
          check (first_day <= last_day));
        create index reservation_by_unit on reservation (unit, last_day)
        """,
    ),

    // A part matches its last entry, so a rule about one entry and the next is about the part too.
    db.step(
      "give_each_entry_one_place",
      """
        alter table history add constraint entry_in_one_place check (
          num_nonnulls(unit, bin) + is_scrapped::int = 1 and (unit is null) = (slot is null))
        """,
    ),
    db_rules.on_insert(
      "entry_follows_the_last",
      "history",
      """
        (new.number = 1 and new.event = 'added') or exists (
          select 1 from history earlier
          where earlier.serial = new.serial and earlier.number = new.number - 1
            and not earlier.is_scrapped
            and new.event = case
              when (earlier.unit, earlier.slot, earlier.bin) is distinct from (new.unit, new.slot, new.bin)
              then 'moved' else 'updated' end)
        """,
    ),
    db_rules.on_insert(
      "removal_is_counted",
      "history",
      """
        not exists (
          select 1 from history earlier
          where earlier.serial = new.serial and earlier.number = new.number - 1
            and earlier.unit is not null
            and (earlier.unit, earlier.slot) is distinct from (new.unit, new.slot)
            and new.unplugs <= earlier.unplugs)
        """,
    ),
    db_rules.on_insert(
      "only_a_lead_lowers_a_count",
      "history",
      """
        not exists (
          select 1 from history earlier
          where earlier.serial = new.serial and earlier.number = new.number - 1
            and new.unplugs < earlier.unplugs)
        or (new.event = 'updated' and exists (
          select 1 from account where account.id = new.account_id and account.role = 'lead'))
        """,
    ),

    // The admin signs in by a setting, so changing that has to end all of its access.
    db.step(
      "store_no_token_for_the_admin",
      """
        update account set token_hash = null where id = 1;
        alter table account add constraint admin_has_no_token check (id <> 1 or token_hash is null)
        """,
    ),
    db.step(
      "note_who_added_an_account",
      "alter table account add column added_by bigint references account",
    ),

    // Signing in only looks for a token, so a closed account mustn't have one.
    db.step(
      "let_an_account_close",
      """
        alter table account
          add column is_closed boolean not null default false,
          add constraint closed_has_no_token check (not is_closed or token_hash is null),
          add constraint admin_stays_open check (id <> 1 or not is_closed)
        """,
    ),
    db_rules.on_update("closing_is_final", "account", "new.is_closed or not old.is_closed"),
    db.step(
      "create_job",
      """
        create table job (
          id bigserial primary key,
          units text[] not null,
          donors text[] not null,
          last_day date not null,
          bin text not null references bin,
          day date not null check (day <= last_day),
          step_count bigint not null,
          steps_done bigint not null default 0 check (steps_done between 0 and step_count),
          is_cancelled boolean not null default false);
        create index job_by_last_day on job (last_day) where not is_cancelled;
        create table job_step (
          job bigint not null references job,
          number bigint not null,
          reason text not null,
          part text not null references part,
          from_unit text,
          from_slot text,
          from_bin text,
          to_unit text,
          to_slot text,
          to_bin text,
          primary key (job, number));
        create table job_hole (
          job bigint not null references job,
          number bigint not null,
          unit text not null,
          slot text not null,
          part text not null,
          was_working boolean not null,
          primary key (job, number))
        """,
    ),
    db_rules.on_update(
      "job_keeps_its_plan",
      "job",
      """
        (new.units, new.donors, new.last_day, new.bin, new.day, new.step_count)
          = (old.units, old.donors, old.last_day, old.bin, old.day, old.step_count)
        """,
    ),
    db_rules.on_update("step_is_never_changed", "job_step", "false"),
    db_rules.on_delete("step_is_never_deleted", "job_step", "false"),
    db_rules.on_update("hole_is_never_changed", "job_hole", "false"),
    db_rules.on_delete("hole_is_never_deleted", "job_hole", "false"),
    db_rules.on_update("cancelling_is_final", "job", "new.is_cancelled or not old.is_cancelled"),
    db.step(
      "let_an_entry_be_a_step",
      """
        alter table history
          add column job bigint,
          add column step bigint,
          add foreign key (job, step) references job_step match full;
        create unique index step_is_done_once on history (job, step) where job is not null
        """,
    ),
    db_rules.on_insert(
      "entry_is_its_steps_move",
      "history",
      """
        new.job is null or exists (
          select 1 from job_step planned join history earlier on earlier.serial = planned.part
          where planned.job = new.job and planned.number = new.step
            and earlier.serial = new.serial and earlier.number = new.number - 1
            and (earlier.unit, earlier.slot, earlier.bin)
              is not distinct from (planned.from_unit, planned.from_slot, planned.from_bin)
            and (new.unit, new.slot, new.bin)
              is not distinct from (planned.to_unit, planned.to_slot, planned.to_bin))
        """,
    ),
    db_rules.on_insert(
      "steps_are_done_in_order",
      "history",
      """
        new.job is null or new.step = 1 or exists (
          select 1 from history earlier where earlier.job = new.job and earlier.step = new.step - 1)
        """,
    ),
    db_rules.always(
      "done_steps_are_on_record",
      "job",
      "steps_done = (select coalesce(max(entry.step), 0) from history entry where entry.job = job.id)",
    ),

    // `last_day` is the demonstration's date, which is no part of the plan.
    db_rules.on_update(
      "job_keeps_all_but_its_date",
      "job",
      """
        (new.units, new.donors, new.bin, new.day, new.step_count)
          = (old.units, old.donors, old.bin, old.day, old.step_count)
        """,
    ),
    db_rules.on_update(
      "cancelled_job_keeps_its_date",
      "job",
      "new.last_day = old.last_day or not old.is_cancelled",
    ),
    db_rules.drop("job_keeps_its_plan"),
  ]
}
