stet 55 sha384:26ddffcae810c9e652173bd82c143449b901fbec22662ef3d37be99e9c436ea6b13803723d2f2c6d0cbd96cded67af8a

// All that this program may access. If its code needs more, stet check says what to add.
limits src/main.stet
  may listen on ($HOST or 127.0.0.1):($PORT or 8080)
  may read $BACKUP_SENT
  // `including` lets an operator link a subfolder to another disk, which they name in MORE_DATA.
  may edit ($DATA or data) including $MORE_DATA
  // The proofs in `State.rules` leave out a change that calls this.
  nobody may use saved_state.Tx.skip_proof
  // `apply_report` is proved to record just the words that were shown for long enough.
  only src/reports may use src/reading.Reading.record
  // Without `allowed_by_app`, server/members lets staff edit only someone with a lower role.
  // src/member_routes adds that they have to be an admin.
  nobody may use members.allowed_by_app
  only src/member_routes may use members.as_staff
