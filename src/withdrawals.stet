// Editors withdraw stories and pictures, and reinstate them. Doing either twice changes nothing.
import json { Json }
import server/db { Tx }
import server/http
import server/verbs { Verbs }
import ./access { Editor, PictureId, StoryId }
import ./repairs { Report }

pub fn add_routes(edit router: http.Router<Text>) {
  router.change("POST /stories/:id/withdraw", withdraw_story)
  router.change("POST /stories/:id/reinstate", reinstate_story)
  router.change("POST /pictures/:id/withdraw", withdraw_picture)
  router.change("POST /pictures/:id/reinstate", reinstate_picture)
}

type Reason = Text where it.char_count() <= 2000
data Withdrawal is Json { reason: Reason = "" }

fn withdraw_story(editor: Editor, edit tx: Tx, id: StoryId, withdrawal: Withdrawal) -> Report {
  repairs.change_story(editor, edit tx, id, (same, story) => same.execute("""
    update {story}
    set withdrawn_at = now(), withdrawn_by = {access.account_id(editor.caller)},
      withdrawal_reason = {withdrawal.reason}
    where id = {id} and withdrawn_at is null
    """))
}

fn reinstate_story(editor: Editor, edit tx: Tx, id: StoryId) -> Report {
  repairs.change_story(editor, edit tx, id, (same, story) => same.execute("""
    update {story}
    set withdrawn_at = null, withdrawn_by = null, withdrawal_reason = null where id = {id}
    """))
}

fn withdraw_picture(editor: Editor, edit tx: Tx, id: PictureId, withdrawal: Withdrawal) -> Report {
  repairs.change_picture(editor, edit tx, id, (same, picture) => same.execute("""
    update {picture}
    set withdrawn_at = now(), withdrawn_by = {access.account_id(editor.caller)},
      withdrawal_reason = {withdrawal.reason}
    where id = {id} and withdrawn_at is null
    """))
}

fn reinstate_picture(editor: Editor, edit tx: Tx, id: PictureId) -> Report {
  repairs.change_picture(editor, edit tx, id, (same, picture) => same.execute("""
    update {picture}
    set withdrawn_at = null, withdrawn_by = null, withdrawal_reason = null where id = {id}
    """))
}
