stet 55 sha384:26ddffcae810c9e652173bd82c143449b901fbec22662ef3d37be99e9c436ea6b13803723d2f2c6d0cbd96cded67af8a

// All that this program may access. If its code needs more, stet check says what to add.
limits src/main.stet
  may listen on ($HOST or 127.0.0.1):($PORT or 8080)
  may read $BACKUP_SENT
  // `including` lets an operator link a subfolder to another disk, which they name in MORE_DATA.
  may edit ($DATA or data) including $MORE_DATA
  nobody may use saved_state.Tx.skip_proof
  // Only `members.sign_up_by_name` makes an account, and src/main.stet says when.
  nobody may use members.add_account, members.add_admin_from_env, members.add_admin_from_env_with
  nobody may use members.sign_up, members.sign_up_and_log_in
  nobody may use members.sign_up_as_guest, members.sign_up_with_identity
  nobody may use server/password_reset, server/social_login
  only src/invitations may use settings.Secret.expose
  // Any code can search an index, or compare a row with a guess, and needs no Viewer for either.
  only src/handover_times may use private_rows.Private.read_for_index
  only src/access, src/loans may use private_rows.Private.new
  // `is_taken` takes a Viewer, and no other search of handovers' times can be added beside it.
  nobody may use src/handover_times.stet except src/handover_times.is_taken, src/handover_times.HandoverIndexes.add_keys
  // `already_marked` gives an id and a size. No other refusal has text that isn't in the source.
  only src/damages may use error.any_text
