// Who is calling, and which rows they may reach. A statement takes each table from one of these
// functions, so a handler can't write to a table without the caller that it takes.

import json { Json }
import keys
import sql { Row }
import server/auth
import server/db { Tx }
import server/http { SignedIn, Staff }
import server/row
import server/row_ids { Id }
import server/tables
import server/verbs

// ## Callers

// In order of rank, since the library knows a role by its number. Each may do all that those before
// it may.
pub type Role = reporter | editor | admin
pub Role is Json
pub Role is Row

// An editor whose transaction has the desk to itself. Every write to a page, and every change to a
// story or a picture, needs one. So they take turns, across all copies of the server, and what one
// has read is still true when it commits. Serializable transactions would do that too, but there a
// large withdrawal can keep losing to small edits, and be refused.
pub check Editor { pub caller: SignedIn<Text> }

type Desk {}
Desk is tables.Shared { name = "desk" }

pub Editor is verbs.Caller<Text> {
  checks = ["editor"]
  role = Int(Role.editor)
  never_refuses = true

  fn admit(take by: SignedIn<Text>, _: (), edit tx: Tx) -> Editor {
    _ = row.required(tx.one<Int>("select id from {Desk.rows()} for update"))
    Editor { caller: by }
  }
}

// The first migration adds this account, whose only token is ADMIN_TOKEN.
pub const admin_id = 1

data TokenOwner is Row { id: Int, role: Role }

// The admin's token is a setting. Every other is stored, as its hash.
pub fn sign_in(request: http.SignInRequest, admin_token: keys.Key) -> auth.SignIn<Text> {
  proof = auth.verify_key("ADMIN_TOKEN", request.bearer(), admin_token) catch e {
    return auth.key_unavailable(e)
  }

  if proof is not none {
    return auth.by_proof_lookup(proof, _ => :found("{admin_id}", Int(Role.admin)))
  }

  auth.by_hash(request.bearer(), hash => {
    owner = Accounts.whole().find_by_token<TokenOwner>("token_hash", hash) else return :unknown
    :found("{owner.id}", Int(owner.role))
  })
}

pub fn account_id(caller: SignedIn<Text>) -> Int {
  caller.id.to_int() else panic("sign_in only gives out ids that are numbers")
}

// ## Accounts

pub type Accounts {}

Accounts is tables.OfMember {
  name = "account"
  member_column = "id"
}

pub fn accounts_for_admin(admin: Staff<Text>) -> sql.Writable<Accounts, sql.Everyone> {
  Accounts.whole().for_staff(admin)
}

// ## Pictures

pub type Pictures {}
pub type PictureId = Id<Pictures>

Pictures is tables.Shared {
  name = "picture"
  fixed = ["filed_by"]
}

pub Pictures is row_ids.Table {
  Key = Int
  fn column() -> row_ids.Column { Pictures.whole().ids_in("id") }
}

pub fn pictures() -> sql.Rows<Pictures> { Pictures.rows().read_only() }

// This is only for inserts, so it has no rows to update or delete.
pub fn pictures_filed_by(caller: SignedIn<Text>) -> sql.Writable<Pictures, sql.Everyone> {
  Pictures.rows().where("false").restrict_to("filed_by = {account_id(caller)}")
}

pub type PictureToChange = sql.Writable<Pictures, sql.Everyone>

// Only src/repairs may call this or the other `_to_change` functions (see package.stet). It lends
// out the rows, and settles the pages that depend on them before and after.
pub fn picture_to_change(_: Editor, id: PictureId) -> PictureToChange {
  Pictures.rows().where("id = {id}")
}

// No lineup depends on a picture's words, so there's no page to settle, however many show it.
pub fn correct_picture(_: Editor, edit tx: Tx, id: PictureId, caption: Str, credit: Str) {
  tx.must_change(
    "update {Pictures.rows()} set caption = {caption}, credit = {credit} where id = {id}"
  )
}

// ## Stories

pub type Stories {}
pub type StoryId = Id<Stories>

Stories is tables.Shared {
  name = "story"
  fixed = ["filed_by"]
}

pub Stories is row_ids.Table {
  Key = Int
  fn column() -> row_ids.Column { Stories.whole().ids_in("id") }
}

pub fn stories() -> sql.Rows<Stories> { Stories.rows().read_only() }

// A story has opened to readers if it `is_approved`, or if its `opens_at` has come. It never has
// both. Even then, it may be withdrawn or held.
//
// That column has nothing to do with approved backups. Its name is from when a story opened as soon
// as an editor approved it, by naming it in a slot, and changing it would take a migration.
pub fn open_or_due_stories() -> sql.Rows<Stories> {
  stories().where("is_approved or opens_at is not null")
}

// Until `open_due_stories` is called, this also has those that have opened by the clock.
pub fn closed_stories() -> sql.Rows<Stories> { stories().where("not is_approved") }

// This is only for inserts, so it has no rows to update or delete.
pub fn stories_filed_by(caller: SignedIn<Text>) -> sql.Writable<Stories, sql.Everyone> {
  Stories.rows()
    .where("false")
    .restrict_to("filed_by = {account_id(caller)} and not is_approved and opens_at is null")
}

pub type StoryToChange = sql.Writable<Stories, sql.Everyone>

pub fn story_to_change(_: Editor, id: StoryId) -> StoryToChange {
  Stories.rows().where("id = {id}")
}

// Only src/openings may call these three. No lineup depends on them, so there's no page to settle.
pub fn open_stories(_: Editor, edit tx: Tx, ids: [StoryId]) {
  tx.execute("""
    update {Stories.rows()} set is_approved = true, opens_at = null
    where id = any({ids}) and not is_approved
    """)
}

pub fn open_due_stories(_: Editor, edit tx: Tx, now: Moment) {
  tx.execute(
    "update {Stories.rows()} set is_approved = true, opens_at = null where opens_at <= {now}"
  )
}

pub fn schedule_stories(_: Editor, edit tx: Tx, ids: [StoryId], opens_at: Moment?) {
  tx.execute("""
    update {Stories.rows()} set opens_at = {opens_at}
    where id = any({ids}) and opens_at is distinct from {opens_at}
    """)
}

// ## Pages

pub type Pages {}
pub type PageId = Id<Pages>

Pages is tables.Shared {
  name = "page"
  fixed = ["kind", "story_id"]
}

pub Pages is row_ids.Table {
  Key = Int
  fn column() -> row_ids.Column { Pages.whole().ids_in("id") }
}

pub type Slots {}
Slots is tables.Shared { name = "slot" }

pub type Backups {}
Backups is tables.Shared { name = "backup" }

pub fn pages() -> sql.Rows<Pages> { Pages.rows().read_only() }
pub fn slots() -> sql.Rows<Slots> { Slots.rows().read_only() }
pub fn backups() -> sql.Rows<Backups> { Backups.rows().read_only() }

pub fn public_pages() -> sql.Rows<Pages> { pages().where("kind in ('front', 'package')") }

pub fn pages_for_editor(_: Editor) -> sql.Writable<Pages, sql.Everyone> { Pages.rows() }

// One page's slots and backups. A write can't reach another page's.
pub data PageToChange {
  slots: sql.Writable<Slots, sql.Everyone>,
  backups: sql.Writable<Backups, sql.Everyone>,
}

pub fn page_to_change(_: Editor, id: PageId) -> PageToChange {
  PageToChange {
    slots: Slots.rows().restrict_to("page_id = {id}"),
    backups: Backups.rows().restrict_to("page_id = {id}"),
  }
}

// ## What pages are going to show

pub type Runs {}
Runs is tables.Shared { name = "run" }

pub fn runs() -> sql.Rows<Runs> { Runs.rows().read_only() }
pub fn runs_for_editor(_: Editor) -> sql.Writable<Runs, sql.Everyone> { Runs.rows() }

// ## What newsletters have carried

pub type SentItems {}
SentItems is tables.Shared { name = "sent_item" }

pub fn sent_items() -> sql.Rows<SentItems> { SentItems.rows().read_only() }

pub fn sent_items_for_editor(_: Editor) -> sql.Writable<SentItems, sql.Everyone> {
  SentItems.rows()
}

// ## Pulls

pub type Pulls {}
pub type PullId = Id<Pulls>
Pulls is tables.Shared { name = "pull" }

pub Pulls is row_ids.Table {
  Key = Int
  fn column() -> row_ids.Column { Pulls.whole().ids_in("id") }
}

pub fn pulls() -> sql.Rows<Pulls> { Pulls.rows().read_only() }
pub fn open_pulls() -> sql.Rows<Pulls> { pulls().where("reinstated_at is null") }
pub fn pulls_for_editor(_: Editor) -> sql.Writable<Pulls, sql.Everyone> { Pulls.rows() }

pub type PullChanges {}
PullChanges is tables.Shared { name = "pull_change" }

pub fn pull_changes() -> sql.Rows<PullChanges> { PullChanges.rows().read_only() }

// Those of a pull that has ended are final.
pub fn open_pull_changes(_: Editor) -> sql.Writable<PullChanges, sql.Everyone> {
  PullChanges.rows().where("final_state is null")
}

pub type PullNewsletters {}
PullNewsletters is tables.Shared { name = "pull_newsletter" }

pub fn pull_newsletters() -> sql.Rows<PullNewsletters> { PullNewsletters.rows().read_only() }

pub fn pull_newsletters_for_editor(_: Editor) -> sql.Writable<PullNewsletters, sql.Everyone> {
  PullNewsletters.rows()
}
