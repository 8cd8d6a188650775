stet 55 sha384:26ddffcae810c9e652173bd82c143449b901fbec22662ef3d37be99e9c436ea6b13803723d2f2c6d0cbd96cded67af8a

// All that this program may access. If its code needs more, stet check says what to add.
limits src/main.stet
  may listen on ($HOST or 127.0.0.1):($PORT or 8080)
  may read $BACKUP_SENT
  // `including` lets an operator link a subfolder to another disk, which they name in MORE_DATA.
  may edit ($DATA or data) including $MORE_DATA
  // A change that skipped its proof could start a job without a chain.
  nobody may use saved_state.Tx.skip_proof
  // A handler that read the clock itself could search a State that's newer than its time.
  only src/searches, test/, slow/, deps/server may use Clock.now
  // These would make an account without asking for the join code.
  nobody may use members.add_account, members.sign_up_as_guest, members.sign_up_with_identity
  nobody may use members.add_admin_from_env, members.add_admin_from_env_with
  nobody may use server/password_reset, server/social_login
  only src/invitations may use settings.Secret.expose
