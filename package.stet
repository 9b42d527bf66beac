stet 55 sha384:26ddffcae810c9e652173bd82c143449b901fbec22662ef3d37be99e9c436ea6b13803723d2f2c6d0cbd96cded67af8a

// All that this program may access. If its code needs more, stet check says what to add.
limits src/main.stet
  may listen on ($HOST or 127.0.0.1):($PORT or 8080)
  may read $BACKUP_SENT
  // `including` lets an operator link a subfolder to another disk, which they name in MORE_DATA.
  may edit ($DATA or data) including $MORE_DATA
  // So that the proved rules in src/state_rules.stet cover every change.
  nobody may use saved_state.Tx.skip_proof
  // The claim in src/main.stet about removing a notice covers only `remove`. The server's upkeep,
  // which main starts, uses these on the library's own tables.
  only src/main may use store.Table.clear, store.Table.remove_range, store.Table.remove_range_by
  // Scripts' changes go through memory.write, which keeps them from taking the room for requests.
  only src/admin, src/memory may use saved_state.Database.write
  only src/appointment, src/main may use saved_state.Database.change
  // Keys and passwords are kept with the members, so the other routes' modules can't read them.
  only src/admin, src/appointment, src/main may use saved_state.Database.members, server/api_keys, server/members
  // The State has a hash of the admin's password too.
  only src/appointment may use src/state.State.admin_password_hash
  only src/appointment may use src/state.State.set_admin_password_hash
