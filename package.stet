stet 55 sha384:26ddffcae810c9e652173bd82c143449b901fbec22662ef3d37be99e9c436ea6b13803723d2f2c6d0cbd96cded67af8a

// All that this program may access. If its code needs more, stet check says what to add.
limits src/main.stet
  may listen on ($HOST or 127.0.0.1):($PORT or 8080)
  may connect to $DATABASE_URL

  // One file says which rows a statement can reach. Plain SQL can reach any (stet doc POSTGRES).
  only src/access may use server/tables
  nobody may use db.unchecked

  // Only the auditors' routes can look inside a box, and only these modules can read its sources.
  only src/audits may use src/books.Books.expected_in_box, src/books.Books.unexplained_coins
  only src/audits, src/ledger may use src/access.visits
  only src/history, src/ledger, src/payments may use src/access.payments

  // Rows that can be changed can be read too.
  only src/ledger may use src/access.visits_to_change
  only src/payments may use src/access.payments_to_change

  // Every change to the payments is covered by the upload's claims.
  only src/uploads may use src/payments.stet

  // Every change to the books is covered by the tally's proof.
  only src/tally may use src/books.Books.record_payment, src/books.Books.receive, src/books.Books.replace_box
