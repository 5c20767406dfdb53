stet 55 sha384:26ddffcae810c9e652173bd82c143449b901fbec22662ef3d37be99e9c436ea6b13803723d2f2c6d0cbd96cded67af8a

// All that this program may access.
limits src/main.stet
  may listen on ($HOST or 127.0.0.1):($PORT or 8080)
  may read $BACKUP_SENT
  // `including` lets an operator link a subfolder to another disk, which they name in MORE_DATA.
  may edit ($DATA or data) including $MORE_DATA
  nobody may use saved_state.Tx.skip_proof
  // `State.rules` can't see roles change, so only a member of staff may give one.
  nobody may use members.allowed_by_app
  only src/accounts may use members.set_role
  // The claims on downloads are about `downloads.send`, so nothing else may send a stored file.
  only src/downloads may use attachments.send, attachments.show
  // Only the reviewers' routes may read evidence.
  only src/browsing, src/copies, src/previewing, src/queue, src/reviewing may use src/evidence.stet, src/tracing.stet
