// Editors withdraw stories and pictures, and reinstate them. Doing either twice changes nothing.
import format { Flat }
import json { Json }
import server/db { Tx }
import server/http
import server/verbs { Verbs }
import ./access { Editor, PictureId, PullId, StoryId }
import ./pulls
import ./repairs { Report }

pub fn add_routes(edit router: http.Router<Text>) {
  router.change("POST /stories/:id/withdraw", withdraw_story)
  router.change("POST /stories/:id/reinstate", reinstate_story)
  router.change("POST /pictures/:id/withdraw", withdraw_picture)
  router.change("POST /pictures/:id/reinstate", reinstate_picture)
}

type Reason = Text where it.char_count() <= 2000
data Withdrawal is Json { reason: Reason = "" }

data Withdrawn is Json { report: Flat<Report>, pull_id: PullId }

data Reinstated { report: Flat<Report>, pull_id: PullId? }
Reinstated is Json { writes_null = true }

// SQL's now() is from before the editor's turn came, so it could put pulls' times out of order.
fn withdraw_story(editor: Editor, edit tx: Tx, id: StoryId, withdrawal: Withdrawal) -> Withdrawn {
  report = repairs.change_story(editor, edit tx, id, (same, story) => same.execute("""
    update {story}
    set withdrawn_at = {Clock.now()}, withdrawn_by = {access.account_id(editor.caller)},
      withdrawal_reason = {withdrawal.reason}
    where id = {id} and withdrawn_at is null
    """))
  Withdrawn { pull_id: pulls.start(editor, edit tx, :story(id)), report: Flat(report) }
}

fn reinstate_story(editor: Editor, edit tx: Tx, id: StoryId) -> Reinstated {
  report = repairs.change_story(editor, edit tx, id, (same, story) => same.execute("""
    update {story}
    set withdrawn_at = null, withdrawn_by = null, withdrawal_reason = null where id = {id}
    """))
  Reinstated { report: Flat(report), pull_id: pulls.end(editor, edit tx, :story(id)) }
}

fn withdraw_picture(
  editor: Editor,
  edit tx: Tx,
  id: PictureId,
  withdrawal: Withdrawal,
) -> Withdrawn {
  report = repairs.change_picture(editor, edit tx, id, (same, picture) => same.execute("""
    update {picture}
    set withdrawn_at = {Clock.now()}, withdrawn_by = {access.account_id(editor.caller)},
      withdrawal_reason = {withdrawal.reason}
    where id = {id} and withdrawn_at is null
    """))
  Withdrawn { pull_id: pulls.start(editor, edit tx, :picture(id)), report: Flat(report) }
}

fn reinstate_picture(editor: Editor, edit tx: Tx, id: PictureId) -> Reinstated {
  report = repairs.change_picture(editor, edit tx, id, (same, picture) => same.execute("""
    update {picture}
    set withdrawn_at = null, withdrawn_by = null, withdrawal_reason = null where id = {id}
    """))
  Reinstated { report: Flat(report), pull_id: pulls.end(editor, edit tx, :picture(id)) }
}
