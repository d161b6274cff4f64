// Brings the issues that an earlier release saved up to date. test/upgrade.stet runs this on data
// from those releases.
import error
import server/private_rows { Private }
import server/rules
import server/saved_state { Operator }
import ./access { Viewer }
import ./issues
import ./state { database, State }

// This has to run before the server takes requests, and can safely be run again. The store's rules
// apply to it too, so each change is made in the name of one of the magazine's editors.
pub fn upgrade_saved(operator: Operator) {
  saved = database.state()
  for magazine in saved.magazines.all().keys() {
    editor = saved.first_editor(magazine) else panic("a magazine always has an editor")
    viewer = access.admit(saved, editor, magazine, :manage)
    withdraw_broken_proposals(saved, viewer, operator, editor)
    save_missing_contents(saved, viewer, operator, editor)
  }
}

// Two names that an earlier release took for different authors may now be the same one.
fn withdraw_broken_proposals(saved: State, viewer: Viewer, operator: Operator, editor: Str) {
  for id in unprinted(saved, viewer) {
    issue = error.found(viewer.issue(saved, id))
    is_proposed = issue.order is not none and not issue.is_published
    if not is_proposed or viewer.compose(saved, issue) is not none { continue }

    database.change(rules.no_caller(), (state, tx) => {
      tx.act_for(operator, editor)
      tx.allow_when_full()
      writer = access.admit(state, tx.user_id, viewer.magazine(), :manage)
      issues.return_to_draft(edit state, writer, id)
    })

    Log.line("the proposal for issue {id} now breaks a firm rule, so it's been withdrawn")
  }
}

// The first release saved only a published issue's running order. This relies on pagination being
// as it was in that release.
fn save_missing_contents(saved: State, viewer: Viewer, operator: Operator, editor: Str) {
  for id in unprinted(saved, viewer) {
    issue = error.found(viewer.issue(saved, id))
    if not issue.is_published { continue }
    contents = viewer.compose(saved, issue, :first_release) else {
      Log.line("published issue {id} no longer follows its recipe, so it can't be shown")
      continue
    }

    database.change(rules.no_caller(), (state, tx) => {
      tx.act_for(operator, editor)
      state.printed.insert(viewer.key(id), Private(viewer.magazine(), contents))
    })
  }
}

// The ids of the magazine's issues that have no saved contents.
fn unprinted(saved: State, viewer: Viewer) -> List<Text> {
  keys = saved.issues.all().under(viewer.magazine()).keys()
  keys.filter(key => not saved.printed.has(key)).map(((_, id)) => id)
}
