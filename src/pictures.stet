// Picture records. The image itself is kept elsewhere, at the record's address.
import error
import json { Json }
import sql { Row }
import server/db { Page, Tx }
import server/http { Created, SignedIn }
import server/owned
import server/row
import server/verbs { Verbs }
import ./access { Editor, PictureId }

pub fn add_routes(edit router: http.Router<Text>) {
  router.read("GET /pictures", list_pictures)
  router.read("GET /pictures/:id", show_picture)
  router.change("POST /pictures", add_picture)
  router.change("PATCH /pictures/:id", correct_picture)
}

// Readers' browsers load it, so it can't have a scheme such as javascript:.
type Address = Text where is_web_address(it), "has to be an https address, in ASCII"
type Caption = Text where it.char_count() <= 2000
type Credit = Text where it.char_count() <= 200

fn is_web_address(text: Str) -> Bool {
  rest = text.strip_prefix("https://") else return false
  not rest.is_empty() and text.size <= 2000 and rest.bytes.all(byte => byte is '!'..='~')
}

data NewPicture is Json { url: Address, caption: Caption, credit: Credit }

pub data Picture is Json, Row {
  id: PictureId,
  url: Text,
  caption: Text,
  credit: Text,
  filed_by: Int,
  withdrawn_at: Moment?,
  withdrawn_by: Int?,
  withdrawal_reason: Text?,
}

fn list_pictures(_: SignedIn<Text>, paging: owned.Wanted<100>) -> Page<Picture> {
  db.page<Picture>(access.pictures(), "id desc", paging.page())
}

fn show_picture(_: SignedIn<Text>, id: PictureId) -> Picture {
  error.found(db.find<Picture>(access.pictures(), id))
}

// An address has one record, so that withdrawing it reaches every story that shows the image. The
// index `picture_by_address` sees to that, and knows which spellings are the same address.
fn add_picture(caller: SignedIn<Text>, edit tx: Tx, new: NewPicture) -> Created<Picture> {
  Created(
    tx.execute_one<Picture>("""
      insert into {access.pictures_filed_by(caller)} (url, caption, credit, filed_by)
      values ({new.url}, {new.caption}, {new.credit}, {access.account_id(caller)})
      on conflict do nothing returning *
      """)
      else fail error.conflict("that picture has been filed already", code: "already_filed")
  )
}

data Words is Json, Row { caption: Caption, credit: Credit }
data Editable is Row { id: PictureId, words: Words }

// Not even its reporter may do this, since readers get the new words at once.
fn correct_picture(
  editor: Editor,
  edit tx: Tx,
  id: PictureId,
  patch: http.Patch<Words>,
) -> Picture {
  current = error.found(tx.find<Editable>(access.pictures(), id))
  words = patch.applied_to(current.words)
  access.correct_picture(editor, edit tx, id, words.caption, words.credit)
  row.required(tx.find<Picture>(access.pictures(), id))
}
