// The tables.
import server/db
import server/db_rules
import server/idempotency_sql

pub type Migrations {}

// At startup the server runs any of these that it hasn't run before. To change a table, add a step
// at the end, and never edit one that has run.
pub Migrations is db.Schema {
  steps = [
    // Another app has another id, so neither starts on the other's database.
    db.app_id("d5ed47d616b8f88f"),
    idempotency_sql.create_table,
    db.step(
      "create_account",
      """
        create table account (
          id bigserial primary key,
          name text not null,
          role text not null,
          token_hash bytea unique);
        insert into account (name, role) values ('admin', 'admin')
        """,
    ),
    db.step(
      "create_picture",
      """
        create table picture (
          id bigserial primary key,
          url text not null unique,
          caption text not null,
          credit text not null,
          filed_by bigint not null references account)
        """,
    ),
    db.step(
      "create_story",
      """
        create table story (
          id bigserial primary key,
          headline text not null,
          body text not null,
          picture_id bigint references picture,
          held_until timestamptz,
          filed_by bigint not null references account);
        create index story_by_picture on story (picture_id)
        """,
    ),
    db.step(
      "add_withdrawals",
      """
        alter table story
          add withdrawn_at timestamptz,
          add withdrawn_by bigint references account,
          add withdrawal_reason text,
          add check (num_nulls(withdrawn_at, withdrawn_by, withdrawal_reason) in (0, 3));
        alter table picture
          add withdrawn_at timestamptz,
          add withdrawn_by bigint references account,
          add withdrawal_reason text,
          add check (num_nulls(withdrawn_at, withdrawn_by, withdrawal_reason) in (0, 3))
        """,
    ),
    db.step(
      "create_page",
      """
        create table page (id bigserial primary key, kind text not null, title text not null);
        create table slot (
          page_id bigint not null references page on delete cascade,
          position integer not null,
          kind text not null,
          choice_id bigint references story,
          primary key (page_id, position),
          constraint chosen_once unique (choice_id, page_id));
        create table backup (
          page_id bigint not null,
          position integer not null,
          rank integer not null,
          story_id bigint not null references story,
          primary key (page_id, position, rank),
          unique (story_id, page_id, position),
          foreign key (page_id, position) references slot on delete cascade)
        """,
    ),

    // `is_approved` now means that the story has opened to readers (see src/access.stet).
    db.step("add_approval", "alter table story add is_approved boolean not null default false"),

    db.step("add_stand_ins", "alter table slot add stand_ins bigint[] not null default '\{}'"),
    db.step(
      "add_related_boxes",
      """
        alter table page
          add story_id bigint unique references story,
          add check ((kind = 'related') = (story_id is not null))
        """,
    ),
    db.step(
      "add_newsletters",
      """
        alter table page add sent_at timestamptz, add check (sent_at is null or kind = 'newsletter');
        create table sent_item (
          page_id bigint not null references page,
          position integer not null,
          story_id bigint not null references story,
          headline text not null,
          picture_id bigint references picture,
          primary key (page_id, position),
          unique (story_id, page_id));
        create index sent_item_by_picture on sent_item (picture_id)
        """,
    ),
    db_rules.on_update("sent_item_is_final", "sent_item", "false"),
    db_rules.on_delete("sent_item_is_kept", "sent_item", "false"),
    db_rules.on_update("sent_page_is_final", "page", "old.sent_at is null"),
    db.step(
      "create_desk",
      """
        create table desk (id integer primary key check (id = 1));
        insert into desk (id) values (1)
        """,
    ),
    db_rules.on_delete("sent_page_is_kept", "page", "old.sent_at is null"),

    // This kept the words that a picture went out with, until `add_sent_captions` gave each sent
    // item its own copy. It's dropped after that step.
    db_rules.on_update(
      "sent_picture_is_final",
      "picture",
      """
        (new.url = old.url and new.caption = old.caption and new.credit = old.credit)
          or not exists (select 1 from sent_item where picture_id = old.id)
        """,
    ),

    // A stored token would outlast a change of ADMIN_TOKEN.
    db.step(
      "first_admin_has_no_stored_token",
      """
        update account set token_hash = null where id = 1;
        alter table account add check (id <> 1 or token_hash is null)
        """,
    ),

    // Each story that a front, a package or a box names has opened already, so none needs a run. An
    // older build would open stories too soon, and leave the runs out of date.
    db.step(
      "add_openings",
      """
        alter table story add opens_at timestamptz, add check (opens_at is null or not is_approved);
        create index story_by_opening on story (opens_at) where opens_at is not null;
        create table run (
          page_id bigint not null references page,
          owner_id bigint references story,
          story_id bigint not null references story,
          starts_at timestamptz not null,
          ends_at timestamptz,
          primary key (page_id, story_id, starts_at));
        create index run_by_owner on run (owner_id) where owner_id is not null;
        create index run_by_story on run (story_id)
        """,
    ).block_rollback(),

    // Two addresses are the same if `image_address` gives the same text. Its three parts are what
    // comes before the host, the host, and the rest. A browser reads a backslash as a slash.
    //
    // Of the records that already share an address, only the first is in the index. Marking the
    // others sets off `sent_picture_is_final`, which has to be checked before the index is made.
    db.step(
      "one_record_for_an_image",
      """
        create function image_address(url text) returns text language sql immutable as $$
          select part[1] || lower(part[2] collate "C") || part[3]
          from regexp_match(
            split_part(url, '#', 1),
            '^(https://(?:[^/?\\\\]*@)?)([[][^]/?\\\\]*]|[^:/?\\\\]*)(.*)$') as part
        $$;
        alter table picture add is_duplicate boolean not null default false;
        set constraints all immediate;
        update picture set is_duplicate = true
          from (select id, min(id) over (partition by image_address(url)) as first_id from picture) filed
          where filed.id = picture.id and filed.id <> filed.first_id;
        create unique index picture_by_address on picture (image_address(url)) where not is_duplicate
        """,
    ),

    // Pulls are listed by their ids, so those that are added here get them in the order of their
    // times. An older build would withdraw and reinstate without them.
    db.step(
      "create_pull",
      """
        create table pull (
          id bigserial primary key,
          story_id bigint references story,
          picture_id bigint references picture,
          label text not null,
          reason text not null,
          withdrawn_at timestamptz not null,
          withdrawn_by bigint not null references account,
          reinstated_at timestamptz,
          reinstated_by bigint references account,
          check (num_nulls(story_id, picture_id) = 1),
          check (num_nulls(reinstated_at, reinstated_by) in (0, 2)));
        create unique index open_pull_by_story on pull (story_id) where reinstated_at is null;
        create unique index open_pull_by_picture on pull (picture_id) where reinstated_at is null;
        insert into pull (story_id, picture_id, label, reason, withdrawn_at, withdrawn_by)
          select id, null, headline, withdrawal_reason, withdrawn_at, withdrawn_by
          from story where withdrawn_at is not null
          union all
          select null, id, caption, withdrawal_reason, withdrawn_at, withdrawn_by
          from picture where withdrawn_at is not null
          order by withdrawn_at, 1, 2
        """,
    ).block_rollback(),
    db_rules.always(
      "withdrawn_story_has_a_pull",
      "story",
      """
        (withdrawn_at is not null)
          = exists (select 1 from pull where story_id = story.id and reinstated_at is null)
        """,
    ),
    db_rules.always(
      "withdrawn_picture_has_a_pull",
      "picture",
      """
        (withdrawn_at is not null)
          = exists (select 1 from pull where picture_id = picture.id and reinstated_at is null)
        """,
    ),
    db_rules.on_update(
      "pull_can_only_end",
      "pull",
      """
        old.reinstated_at is null
          and (new.id, new.story_id, new.picture_id, new.label, new.reason, new.withdrawn_at, new.withdrawn_by)
            is not distinct from
            (old.id, old.story_id, old.picture_id, old.label, old.reason, old.withdrawn_at, old.withdrawn_by)
        """,
    ),
    db_rules.on_delete("pull_is_kept", "pull", "false"),

    // A change outlasts its page, so it has no foreign key to that.
    db.step(
      "create_pull_change",
      """
        create table pull_change (
          pull_id bigint not null references pull,
          page_id bigint not null,
          position integer not null,
          before_id bigint references story,
          reported text not null,
          fate text not null,
          final_state text,
          final_showing_id bigint references story,
          primary key (pull_id, page_id, position));
        create index open_pull_change_by_slot on pull_change (page_id, position)
          where final_state is null
        """,
    ),
    db_rules.on_update(
      "pull_change_is_as_reported",
      "pull_change",
      """
        old.final_state is null
          and (new.pull_id, new.page_id, new.position, new.before_id, new.reported)
            is not distinct from (old.pull_id, old.page_id, old.position, old.before_id, old.reported)
        """,
    ),
    db_rules.on_delete("pull_change_is_kept", "pull_change", "false"),

    // Nothing goes out with what's withdrawn, so these are what each earlier withdrawal listed.
    db.step(
      "create_pull_newsletter",
      """
        create table pull_newsletter (
          pull_id bigint not null references pull,
          page_id bigint not null references page,
          note text,
          corrected_by bigint references account,
          corrected_at timestamptz,
          primary key (pull_id, page_id),
          check (num_nulls(note, corrected_by, corrected_at) in (0, 3)));
        create index pull_newsletter_by_page on pull_newsletter (page_id);
        insert into pull_newsletter (pull_id, page_id)
          select pull.id, page_id from pull join sent_item using (story_id)
          union
          select pull.id, page_id from pull join sent_item using (picture_id)
        """,
    ),
    db_rules.on_update(
      "pull_newsletter_is_corrected_once",
      "pull_newsletter",
      "old.note is null and new.pull_id = old.pull_id and new.page_id = old.page_id",
    ),
    db_rules.on_delete("pull_newsletter_is_kept", "pull_newsletter", "false"),

    // A sent item gets its own copy of its picture's caption and credit, so that the picture's can
    // be corrected. Until it has, `sent_picture_is_final` keeps those as they went out. An older
    // build would show the corrected words as the ones that were sent.
    db_rules.drop("sent_item_is_final"),
    db.step(
      "add_sent_captions",
      """
        alter table sent_item add caption text, add credit text;
        update sent_item set caption = picture.caption, credit = picture.credit
          from picture where picture.id = sent_item.picture_id;
        alter table sent_item add check (num_nulls(picture_id, caption, credit) in (0, 3))
        """,
    ).block_rollback(),
    db_rules.on_update("sent_item_is_as_sent", "sent_item", "false"),
    db_rules.on_update("picture_keeps_its_address", "picture", "new.url = old.url"),
    db_rules.drop("sent_picture_is_final"),
  ]
}
