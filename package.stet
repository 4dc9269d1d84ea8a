stet 55 sha384:26ddffcae810c9e652173bd82c143449b901fbec22662ef3d37be99e9c436ea6b13803723d2f2c6d0cbd96cded67af8a

// All that this program may access.
limits src/main.stet
  may listen on ($HOST or 127.0.0.1):($PORT or 8080)
  may connect to $DATABASE_URL

  // A trade's tables belong to the ledger, whose key for a group is the only unchecked SQL.
  only src/bonds, src/calendars, src/ledger may use server/tables
  only src/ledger may use db.unchecked
