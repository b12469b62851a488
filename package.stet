stet 55 sha384:26ddffcae810c9e652173bd82c143449b901fbec22662ef3d37be99e9c436ea6b13803723d2f2c6d0cbd96cded67af8a

// All that this program may access. If its code needs more, stet check says what to add.
limits src/main.stet
  may listen on ($HOST or 127.0.0.1):($PORT or 8080)
  may read $BACKUP_SENT
  // `including` lets an operator link a subfolder to another disk, which they name in MORE_DATA.
  may edit ($DATA or data) including $MORE_DATA
  nobody may use saved_state.Tx.skip_proof
  // Accounts are only made by `sign_up_by_name`, which main.stet has a claim about.
  nobody may use members.sign_up, members.sign_up_and_log_in, members.sign_up_with_identity
  nobody may use members.sign_up_as_guest, members.add_account
  nobody may use members.add_admin_from_env, members.add_admin_from_env_with
  // The change that calls this may record shares and bytes that are over a quota.
  only src/main may use src/state.State.count_usage
