stet 55 sha384:26ddffcae810c9e652173bd82c143449b901fbec22662ef3d37be99e9c436ea6b13803723d2f2c6d0cbd96cded67af8a

// All that this program may access.
limits src/main.stet
  may listen on ($HOST or 127.0.0.1):($PORT or 8080)
  may connect to $DATABASE_URL

  // One file says which rows a statement can reach.
  only src/access may use server/tables
  nobody may use db.unchecked

  // Every route takes one of the callers in src/access, which also check its query.
  nobody may use http.Anyone.admit, http.SignedIn.admit, http.Staff.admit

  // Only the input for a body that may be empty reads a request by hand.
  only src/bodies may use http.Request.any_sent

  // Each kind of record is written in one place, beside the rules for it.
  only src/custody may use src/access.editable_portions, src/access.editable_stays
  only src/places may use src/access.touchable_places
  only src/reports may use src/access.editable_reports
  only src/stows may use src/access.editable_stows
