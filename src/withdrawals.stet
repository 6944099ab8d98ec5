// Editors withdraw stories and pictures, and reinstate them. Doing either twice changes nothing.
import json { Json }
import server/db { Tx }
import server/http
import server/verbs { Verbs }
import ./access { Editor, PictureId, StoryId }
import ./pulls { Reinstated, Withdrawn }
import ./repairs

pub fn add_routes(edit router: http.Router<Text>) {
  router.change("POST /stories/:id/withdraw", withdraw_story)
  router.change("POST /stories/:id/reinstate", reinstate_story)
  router.change("POST /pictures/:id/withdraw", withdraw_picture)
  router.change("POST /pictures/:id/reinstate", reinstate_picture)
}

type Reason = Text where it.char_count() <= 2000
data Withdrawal is Json { reason: Reason = "" }

// SQL's now() is from before the editor's turn came, so it could put pulls' times out of order.
fn withdraw_story(editor: Editor, edit tx: Tx, id: StoryId, withdrawal: Withdrawal) -> Withdrawn {
  report = repairs.change_story(editor, edit tx, id, (same, story) => same.execute("""
    update {story}
    set withdrawn_at = {Clock.now()}, withdrawn_by = {access.account_id(editor.caller)},
      withdrawal_reason = {withdrawal.reason}
    where id = {id} and withdrawn_at is null
    """))
  pulls.start(editor, edit tx, :story(id), report)
}

fn reinstate_story(editor: Editor, edit tx: Tx, id: StoryId) -> Reinstated {
  report = repairs.change_story(editor, edit tx, id, (same, story) => same.execute("""
    update {story}
    set withdrawn_at = null, withdrawn_by = null, withdrawal_reason = null where id = {id}
    """))
  pulls.end(editor, edit tx, :story(id), report)
}

fn withdraw_picture(
  editor: Editor,
  edit tx: Tx,
  id: PictureId,
  withdrawal: Withdrawal,
) -> Withdrawn {
  report = repairs.change_picture(editor, edit tx, id, (same, picture) => same.execute("""
    update {picture}
    set withdrawn_at = {Clock.now()}, withdrawn_by = {access.account_id(editor.caller)},
      withdrawal_reason = {withdrawal.reason}
    where id = {id} and withdrawn_at is null
    """))
  pulls.start(editor, edit tx, :picture(id), report)
}

fn reinstate_picture(editor: Editor, edit tx: Tx, id: PictureId) -> Reinstated {
  report = repairs.change_picture(editor, edit tx, id, (same, picture) => same.execute("""
    update {picture}
    set withdrawn_at = null, withdrawn_by = null, withdrawal_reason = null where id = {id}
    """))
  pulls.end(editor, edit tx, :picture(id), report)
}
